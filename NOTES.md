# Notes

## Open questions
- **Should varieties named "Rye" and "Rye (you)" be refused?** Varieties' names are to match just when trainees' would, and two trainees with those names are numbered. That's only because a screen adds "(you)" to a trainee's name, which it never does to a variety's. So they're accepted.

## Rules that always hold
### Who may see and do what
- A **visitor** can only sign in, or make an account.
- A **trainee** joins a trial with its code. They then see its field, clues and varieties, and hand in a layout. They see no trial that they haven't joined.
- An **officer** designs trials. She opens, locks, reopens, reveals and hands over her own, and sees who has joined them. A trial is her own if she created it or was handed it, until she hands it over. In another officer's trial she's a trainee like any other. She can also see everyone's email address, and invite or disable a trainee.
- An **admin** is an officer who also gives out roles. So that no group is left waiting, an admin can lock, reopen and reveal any trial that has been opened, but doesn't see its figures early.

### The rules
1. A layout is accepted only if it fills the field, and every variety has the same number of plots.
2. Each plot yields exactly its variety's true yield plus its soil bonus.
3. The reveal shows every pair of varieties that a layout puts in the wrong order, once, and no other pair as wrong.
4. Nobody but a trial's present officer sees a soil bonus or a true yield until the layouts are locked and the harvest is revealed.
5. Nobody sees someone else's layout while the trial is open, or can tell whether it has blocks.
6. Only I can hand in or replace my layout, only in a trial that I've joined, and only while it's open. Nobody can remove it.
7. Whoever set a trial's figures can't take part in it, even after handing it over. Nobody else who is or has been its officer can join it either, and until the reveal it isn't handed to anyone who has joined.
8. Once a trial is open, its field, clues, varieties and figures never change, and nor does whether it requires blocks.
9. A trial goes from draft to open to locked to revealed. A locked trial can be reopened, but a revealed one never can.
10. Only an officer creates a trial, and only its present officer edits, copies or deletes it. Only she or an admin moves it to another stage.
11. Nobody is put in a trial by someone else, and a trial that someone has joined is never deleted.
12. Every trial has figures: for each plot, the bonus that its officer put in that row and column, and for each variety, the true yield that she gave it.
13. Work that hasn't been handed in or saved is never shown to another account.
14. No two trainees in a trial are shown under names that differ only in case, extra spaces or characters that don't show.
15. In an accepted layout with blocks, they're numbered from 1 with no gaps, and every plot is in just one. Each block is in one piece, joined by sides, and has every variety exactly once.
16. A trial that requires blocks accepts no layout without them.
17. No layout in a set of blocks has more distortion than their worst case, and some layout has just that much.
18. Blocks never change a layout's harvest, wrong pairs, distortion or luck.
19. A trial always has exactly one officer, and only she can hand it over.
20. Handing over never changes a trial's design, stage or code, who has joined it, or any layout.
21. Resetting my password never loses my unsent work, and deleting a trial never loses my unsaved copy of it.
22. No design is accepted in which two varieties' names differ only in case, extra spaces or characters that don't show.

## Other things that a user would notice
- A field has 2 to 8 rows and 2 to 8 columns, with north at the top. It has up to 6 clues, and 2 to 8 differently named varieties, among which its plots must divide evenly.
- A trial that was saved with two matching variety names still opens and runs. An edit or a copy of it saves once one of them is changed.
- Figures are in tonnes per hectare, to one decimal place. A true yield is from 0.1 to 99.9, and a soil bonus from −20 to +20.
- Averages are shown to two decimal places, and a half goes upward, so −0.125 is shown as −0.12. That includes every method's average distortion. Orders are decided on exact totals, even when a table is sorted by a column.
- A layout's distortion is how much more soil bonus its luckiest variety got than its unluckiest, for each plot. The group's table starts with the least. It names each dead heat and marks a lucky layout, but counts neither as wrong.
- A pair is in the wrong order only if the truly better variety harvests less. If the two harvest exactly the same, that's a dead heat. Two varieties with the same true yield have no order to get wrong.
- A design is refused if any variety would yield less than nothing on any of its plots.
- A clue is only a hint. The officer may set the soil to agree with it or not. A slope is marked at its foot, by an arrow that points downhill, or by a dip if that's the middle. A harvested field has the same marks, and there none covers a figure.
- Everyone in a trial can learn who else has joined it, and who has handed in. A trainee's reasoning is shown with their layout.
- A trial names its trainees in the order that they joined. If a name matches one that has been given out, ignoring case, extra spaces and characters that don't show, it gets the lowest number from 2 that makes it new, as in "Ann Hale (2)". "Ann Hale (you)" matches "Ann Hale" too. Everyone sees the same numbers, and the spreadsheet has them. A later joiner never changes them. Accounts keep their own names.
- Anyone may make an account, but it shows them nothing until they enter a code. That goes on working after the lock and the reveal, so a latecomer can look at the results. So from the opening onward, its officer and admins have a Trainees tab, with the code and who has joined and handed in. A revealed trial never opens on that tab.
- Work that hasn't been handed in stays on that device until the trainee signs out, even if their session ends. It may go if someone else signs in there. It doesn't count at the lock.
- A design that hasn't been saved stays on that device until its officer cancels it or signs out, or another account signs in there. If her session just ends and she's the next to sign in, it comes back.
- Once a password has been set by a mailed link, "Sign in with it" asks for a sign-in. If someone else is signed in at that browser, it ends their session there, which isn't a sign-out.
- While a design's form stays open, a plot that's cut off comes back with whatever it last held, and one that never had a bonus starts at 0.0. Filling from the clues or with an example forgets those plots, and so does a reload. Only the plots that are shown are checked and saved.
- A layout with every pair right is called lucky if its distortion is more than the smallest gap between two different true yields.
- While a trial is open or locked, the officer is shown its figures only after she confirms, in case her screen is on a projector. That includes the form for a copy of it, but not the draft that such a copy is saved as.
- If a trial is opened while its edit form is open in another tab, that tab says so and links to the trial. It shows any title, crop or briefing that she hadn't saved, but no figure.
- At 390 pixels wide, no name or title that's accepted makes a screen scroll sideways, or pushes the Harvest column out of view.
- An officer can start a new draft from a copy of any of her trials, even a draft. If she's demoted, she no longer sees them.
- A copy begins when its form is shown, even if she changes nothing. If its trial is then deleted, the form stays, also after a reload. Her list on that device offers the copy by its title, with no figure, until she saves or cancels it. If she reloads before a save is answered, it's offered until she cancels it. Unsaved edits to a deleted draft itself aren't kept.

### Handing over
- A trial's heading says "run by" and its present officer's name.
- At any stage, its officer picks another officer or admin by name and email address, and confirms. A trainee or a disabled account can't be picked. It takes effect at once, and the colleague can then do all that she could, including handing it on or back.
- Only its officer hands it over, even if she has been disabled or demoted. Nobody can then edit, copy, delete or hand it over until she's restored, though an admin can still run it if it has been opened.
- A handover that can't be made is refused with the reason, and changes nothing. So is one from a screen that showed the trial before its last edit, change of stage or handover.
- The trial leaves its former officer's list, and any tab that she left open on it says that it has been handed over. While a colleague has it, a form that she left open to edit or copy it shows no figure and saves nothing, and her unsaved copy isn't offered. Once it has been deleted, that copy is offered and may be saved. Copies that she had saved stay hers.
- If she's an admin, she stands in for its new officer as for any other, and no longer sees its figures before the reveal.
- Trainees keep the same code, and their unsent work.
- A colleague who hasn't accepted her invitation yet can be picked, and is marked as invited. Her invitation can't be deleted while she has a trial, which would leave that with no officer.

### Blocks
- A refusal names the first thing that's wrong with the blocks, and the block or the plots that it's in. A layout in which no plot is marked has no blocks.
- "Blocks required" starts unticked, and is copied with a design. Trainees are told of it. Trials and layouts from before there were blocks neither require nor have any.
- A trainee marks blocks by pointer, touch or keyboard, starts from those of either block method, or removes them all. None of that changes what's sown, and "Start again" keeps her blocks.
- The editor either sows or marks, as she chooses, and its keys and Delete do just that job. If the field has room for ten blocks or more, a typed number ends with Space, Enter or an arrow.
- Blocks are undone, kept unsent, handed in, replaced and hidden along with the rest of a layout.
- Once any plot is marked, "Draw lots for the rest" works within the blocks. Sown plots stay, and every way of completing the blocks is equally likely. If they aren't properly marked, or one has a variety twice, it sows nothing and says why.
- The editor, the locked layouts and the harvested field outline and number the blocks, and cover no letter, clue or figure, even on a phone. The spreadsheet's last column is Block, which is empty for a layout without them.
- After the reveal, the harvest of a layout with blocks gives their worst case, beside the worst case with no blocks. Both are exact, and are rounded like any distortion.
- It also gives their record, beside that of "Completely random". That's how many of 200 fresh draws within them got a pair wrong, and the average distortion. A dead heat isn't wrong there either.
- The same blocks always have the same record, for every viewer, however they're numbered or sown. That includes the two block methods.
- The group's table can be sorted by Wrong draws, which is how many of those 200 got a pair wrong. A layout without blocks says "No blocks", and sorts last either way. With 40 trainees on the largest field, the table appears within two seconds.
- If a trainee handed in blocks, her Methods has a row for them. What if? lets her draw again within them, and shows them only while the layout being tried fits them.
