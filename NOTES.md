# Notes

## Open questions
- **What if someone's own name is "Ann Hale (you)"?** Ann Hale would see two of those, which rule 14 forbids. So the two names count as a match, and whichever of them joined later is numbered. Names that differ only in characters that don't show, such as a zero-width space, match too.

## Rules that always hold
### Who may see and do what
- A **visitor** can only sign in, or make an account.
- A **trainee** joins a trial with its code. They then see its field, clues and varieties, and hand in a layout. They see no trial that they haven't joined.
- An **officer** designs trials. She opens, locks, reopens and reveals her own, and sees who has joined them. In another officer's trial she's a trainee like any other. She can also see everyone's email address, and invite or disable a trainee.
- An **admin** is an officer who also gives out roles. So that no group is left waiting, an admin can lock, reopen and reveal any trial that has been opened, but doesn't see its figures early.

### The rules
1. A layout is accepted only if it fills the field, and every variety has the same number of plots.
2. Each plot yields exactly its variety's true yield plus its soil bonus.
3. The reveal shows every pair of varieties that a layout puts in the wrong order, once, and no other pair as wrong.
4. Nobody but a trial's own officer sees a soil bonus or a true yield until the layouts are locked and the harvest is revealed.
5. Nobody sees someone else's layout while the trial is open.
6. Only I can hand in or replace my layout, only in a trial that I've joined, and only while it's open. Nobody can remove it.
7. Whoever set a trial's figures can't take part in it.
8. Once a trial is open, its field, clues, varieties and figures never change.
9. A trial goes from draft to open to locked to revealed. A locked trial can be reopened, but a revealed one never can.
10. Only an officer creates a trial, and only she edits or deletes it. Only she or an admin moves it to another stage.
11. Nobody is put in a trial by someone else, and a trial that someone has joined is never deleted.
12. Every trial has figures: for each plot, the bonus that its officer put in that row and column, and for each variety, the true yield that she gave it.
13. Work that hasn't been handed in or saved is never shown to another account.
14. No two trainees in a trial are shown under the same name.

## Other things that a user would notice
- A field has 2 to 8 rows and 2 to 8 columns, with north at the top. It has up to 6 clues, and 2 to 8 differently named varieties, among which its plots must divide evenly.
- Figures are in tonnes per hectare, to one decimal place. A true yield is from 0.1 to 99.9, and a soil bonus from −20 to +20.
- Averages are shown to two decimal places, and a half goes upward, so −0.125 is shown as −0.12. Orders are decided on exact totals, even when a table is sorted by a column.
- A layout's distortion is how much more soil bonus its luckiest variety got than its unluckiest, for each plot. The group's table starts with the least. It names each dead heat and marks a lucky layout, but counts neither as wrong.
- A pair is in the wrong order only if the truly better variety harvests less. If the two harvest exactly the same, that's a dead heat. Two varieties with the same true yield have no order to get wrong.
- A design is refused if any variety would yield less than nothing on any of its plots.
- A clue is only a hint. The officer may set the soil to agree with it or not. A slope is marked at its foot, by an arrow that points downhill, or by a dip if that's the middle. A harvested field has the same marks, and none covers a figure.
- Everyone in a trial can learn who else has joined it, and who has handed in. A trainee's reasoning is shown with their layout.
- A trial names its trainees in the order that they joined. If a name matches one that has been given out, ignoring case and extra spaces, it gets the lowest number from 2 that makes it new, as in "Ann Hale (2)". Everyone sees the same numbers, and the spreadsheet has them. A later joiner never changes them, though a change of name may. Accounts keep their own names.
- Anyone may make an account, but it shows them nothing until they enter a code. That goes on working after the lock and the reveal, so a latecomer can look at the results.
- Work that hasn't been handed in stays on that device until the trainee signs out, even if their session ends. It may go if someone else signs in there. It doesn't count at the lock.
- A design that hasn't been saved stays on that device until its officer cancels it or signs out, even if her session ends.
- While a design's form stays open, a plot that's cut off comes back with whatever it last held, and one that never had a bonus starts at 0.0. Filling from the clues or with an example forgets those plots, and so does a reload. Only the plots that are shown are checked and saved.
- A layout with every pair right is called lucky if its distortion is more than the smallest gap between two different true yields.
- While a trial is open or locked, the officer is shown its figures only after she confirms, in case her screen is on a projector. That includes the form for a copy of it.
- If a trial is opened while its edit form is open in another tab, that tab says so and links to the trial. It shows any title, crop or briefing that she hadn't saved, but no figure.
- At 390 pixels wide, no name or title that's accepted makes a screen scroll sideways, or pushes the Harvest column out of view.
- An officer can start a new draft from a copy of any of her trials. If she's demoted, she no longer sees them.
