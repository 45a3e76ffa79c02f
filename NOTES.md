# Notes

There are no open questions.

## Rules that always hold
The code's comments cite these by name.

- **Equal shares.** A layout is accepted only if it fills the field, and every variety has the same number of plots.
- **Blocks.** If an accepted layout has blocks, they're numbered from 1 with no gaps, and every plot is in just one. Each is in one piece, joined by sides, and has every variety exactly once. A trial that requires blocks accepts no layout without them.
- **Figures.** Every trial has the bonus that its officer put in each row and column, and the true yield that she gave each variety.
- **Yields.** Each plot yields exactly its variety's true yield plus its soil bonus. Blocks never change a layout's harvest, wrong pairs, distortion or luck.
- **Wrong pairs.** The reveal shows every pair in which the truly better variety harvests less, once, and no other pair as wrong.
- **Worst case.** No layout in a set of blocks has more distortion than their worst case, and some layout has just that much.
- **Stages.** A trial goes from draft to open to locked to revealed. A locked trial can be reopened, but a revealed one never can. Once it's been opened, nothing in its design changes.
- **One officer.** Only an officer or an admin creates a trial. It always has exactly one officer, who is its creator until it's handed over. Only she edits, copies, deletes or hands it over, and only she or an admin moves it to another stage. An admin can't open someone else's draft.
- **Handing over.** A handover never changes a trial's design, stage or code, who has joined it, or any layout.
- **No insiders.** Nobody who is or has been a trial's officer can join it, and until the reveal it isn't handed to anyone who has joined.
- **Joining.** Nobody is put in a trial by someone else, and a trial that someone has joined is never deleted.
- **Own layout.** Only its author hands in or replaces a layout, in a trial that they've joined, while that's open. Nobody can remove it.
- **Who sees a trial.** Only its officer, those who have joined it, and admins once it's been opened. A visitor can only sign in, or make an account.
- **Hidden figures.** Until the reveal, nobody but a trial's present officer sees a soil bonus or a true yield.
- **Hidden layouts.** While a trial is open, nobody sees someone else's layout, or can tell whether it has blocks.
- **Unsent work.** What hasn't been handed in or saved is never shown to another account. Resetting a password never loses it, and deleting a trial never loses an unsaved copy of it.
- **Names.** Two names match if they differ only in case, extra spaces or characters that don't show. No two trainees in a trial are shown under matching names, and no design is accepted in which two varieties' names match.

## Other rules that a user would notice
### People
- In another officer's trial, an officer is a trainee like any other. If she's demoted, she no longer sees her own trials.
- An officer can see everyone's email address, and invite or disable a trainee.
- Everyone in a trial can learn who else has joined it, and who has handed in. From its opening onward, its officer and admins have a Trainees tab, which also has the code. A revealed trial never opens on that tab.
- A trial names its trainees in the order that they joined. A name that matches one already given out gets the lowest number from 2 that makes it new, as in "Ann Hale (2)". Everyone sees the same numbers, the spreadsheet has them, and a later joiner never changes them.
- Among trainees, "Ann Hale (you)" matches "Ann Hale" too. No screen adds "(you)" to a variety's name, so varieties named "Rye" and "Rye (you)" are accepted.
- After a password has been set by a mailed link, "Sign in with it" asks for a sign-in. It ends anyone else's session at that browser, which isn't a sign-out.

### Designing
- A field has 2 to 8 rows and 2 to 8 columns, with north at the top. It has up to 6 clues, and 2 to 8 varieties, among which its plots must divide evenly.
- Figures are in tonnes per hectare, to one decimal place. A true yield is from 0.1 to 99.9, and a soil bonus from −20 to +20. A design is refused if any variety would yield less than nothing on any plot.
- A trial that an earlier release saved with matching variety names can be run, but an edit or a copy of it only saves once one of them is changed.
- A clue is only a hint, which the soil needn't agree with. A slope's icon is at its foot, and is an arrow that points downhill, or a dip if that's the middle. A harvested field has the same icons, and there none covers a figure.
- "Blocks required" starts unticked, and is copied with a design. Trainees are told of it.
- While a design's form stays open, a plot that's cut off comes back with whatever it last held, and one that never had a bonus starts at 0.0. Filling from the clues or with an example forgets those plots, and so does a reload. Only the plots that are shown are checked and saved.
- An officer can start a new draft from a copy of any of her trials, even a draft.
- While a trial is open or locked, its officer is shown its figures only after she confirms, even in the form for a copy.
- If a trial is opened while its edit form is open in another tab, that tab says so and links to the trial. It shows any title, crop or briefing that she hadn't saved, but no figure.

### Handing over
- At any stage, a trial's officer can pick another officer or admin by name and email address, and confirm. It takes effect at once, the heading then says "run by" the colleague, and the colleague can hand it on or back.
- A disabled account can't be picked. A colleague who hasn't accepted her invitation can, and is marked as invited. That invitation can't be deleted while she has a trial.
- A handover that can't be made is refused with the reason, and changes nothing. So is one from a screen that showed the trial before its last edit, change of stage or handover.
- The trial leaves its former officer's list, and any tab that she left open on it says that it has been handed over. If she's an admin, she can still run it like any other.
- While a colleague has it, a form that she left open to edit or copy it shows no figure and saves nothing, and her unsaved copy isn't offered.

### Sowing
- The editor either sows or marks blocks, as the trainee chooses, and its keys and Delete do just that job. If the field has room for ten blocks or more, a typed number ends with Space, Enter or an arrow.
- A trainee marks blocks by pointer, touch or keyboard, starts from those of either block method, or removes them all. None of that changes what's sown, and "Start again" keeps the blocks. A layout in which no plot is marked has no blocks.
- Undo brings back plots and blocks, but not reasoning. All three are kept unsent, handed in and shown together.
- A refusal names the first thing that's wrong with the blocks, and the block or the plots that it's in.
- "Draw lots for the rest" keeps what's sown. Once any plot is marked, it works within the blocks, and every way of completing them is equally likely. If they aren't properly marked, or one has a variety twice, it sows nothing and says why.

### Unsent work
- A layout that hasn't been handed in doesn't count at the lock. It stays on that device until the trainee signs out, even if their session ends, but may go if someone else signs in there.
- An unsaved design stays on that device until its officer cancels it or signs out, or another account signs in there.
- A copy begins when its form is shown, even if she changes nothing. If its trial is then deleted, the form stays, also after a reload. Her list on that device offers the copy by its title, with no figure, until she saves or cancels it. If she reloads before a save is answered, it's offered until she cancels it. Unsaved edits to a deleted draft itself aren't kept.

### Results
- Two varieties that truly differ but harvest exactly the same are a dead heat, which never counts as wrong. Two with the same true yield have no order to get wrong.
- A layout with every pair right is called lucky if its distortion is more than the smallest gap between two different true yields.
- Averages are shown to two decimal places, and a half goes upward, so −0.125 is shown as −0.12. Orders are decided on exact totals, even when a table is sorted by a column.
- The harvest of a layout with blocks gives their worst case, beside the worst case with no blocks. It also gives their record, beside that of "Completely random". A record is how many of 200 fresh draws got a pair wrong, and their average distortion.
- The same blocks always have the same record, for every viewer, however they're numbered or sown. That includes the two block methods.
- If a trainee handed in blocks, their Methods has a row for them. What if? lets them draw again within those blocks, and shows the blocks only while the layout being tried fits them.
- The group's table starts with the least distortion, names each dead heat and marks a lucky layout. It can be sorted by Wrong draws, where a layout with "No blocks" comes last either way. With 40 trainees on the largest field, it appears within two seconds.
- The spreadsheet's last column is Block, which is empty for a layout without them.

### Maps and phones
- The editor, the locked layouts and the harvested field outline and number the blocks, and that covers no letter, clue or figure, even on a phone.
- At 390 pixels wide, no name or title that's accepted makes a screen scroll sideways, or pushes the Harvest column out of view.
