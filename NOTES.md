# Notes

## Open questions
The brief doesn't settle these. Each says what the app does today.

- **Are the lock and the reveal one moment?** Here they're two, so that a group can discuss the locked layouts before it knows the answer. The figures stay hidden until the reveal.
- **May a lock be undone?** Yes, until the reveal, as for a latecomer. By then the trainees have seen each other's layouts, and any of them can hand in a copy of one. The alternative is to reopen it only for those who haven't handed in.
- **May an admin take part in a trial?** Yes, though they can also lock it, read everyone's layouts, reopen it and change their own. The alternative is that joining ends their right to run it.
- **May two trials have the same figures?** Yes. A copy starts with the original's, and the form only warns of that, so revealing one gives away the other. The alternative is to refuse to open such a copy.
- **Is a tie a wrong order?** No. A pair is in the wrong order only if the truly better variety harvests less. If the two harvest exactly the same, that's shown as a dead heat. Two varieties with the same true yield have no order to get wrong.
- **What if poor soil would take a plot below zero?** A plot yields exactly its two figures added up, so such a field is refused when the officer saves it.
- **Which trainees take part?** Those who have the trial's code. Anyone may make an account, but it shows them nothing until they enter one. A code never expires or changes, and wrong guesses aren't limited. The alternatives are a limit on guesses, a code that the officer can replace, or accounts by invitation only.
- **Can someone be taken out of a trial?** No. An officer can disable their account, but their name, layout and reasoning are still shown, and they still count as having joined. Nor can that trial be deleted or archived. The alternative is to let her remove a trainee, which would loosen rules 6 and 11.
- **What if two trainees have the same name?** They look alike on every screen, and in the spreadsheet, where an analysis by trainee would merge them. The alternative is to number them, or to refuse a name that's taken.

## Rules that always hold
### Who may see and do what
- A **visitor** can only sign in, or make an account.
- A **trainee** joins a trial with its code. They then see its field, clues and varieties, and hand in a layout. They see no trial that they haven't joined.
- An **officer** designs trials. She opens, locks, reopens and reveals her own, and sees who has joined them. In another officer's trial she's a trainee like any other. She can also see everyone's email address, and invite or disable a trainee.
- An **admin** is an officer who also gives out roles. So that no group is left waiting, an admin can lock, reopen and reveal any trial that has been opened, but doesn't see its figures early.

### The rules
1. A layout is accepted only if it fills the field, and every variety has the same number of plots.
2. Each plot yields exactly its variety's true yield plus its soil bonus.
3. The reveal shows every pair of varieties that a layout puts in the wrong order, once, and no other pair as wrong.
4. Nobody but a trial's own officer sees a soil bonus or a true yield until the layouts are locked and the harvest is revealed.
5. Nobody sees someone else's layout while the trial is open.
6. Only I can hand in or replace my layout, only in a trial that I've joined, and only while it's open. Nobody can remove it.
7. Whoever set a trial's figures can't take part in it.
8. Once a trial is open, its field, clues, varieties and figures never change.
9. A trial goes from draft to open to locked to revealed. A locked trial can be reopened, but a revealed one never can.
10. Only an officer creates a trial, and only she edits or deletes it. Only she or an admin moves it to another stage.
11. Nobody is put in a trial by someone else, and a trial that someone has joined is never deleted.
12. Every trial has figures: for each plot, the bonus that its officer put in that row and column, and for each variety, the true yield that she gave it.

## Other things that a user would notice
- A field has 2 to 8 rows and 2 to 8 columns, with north at the top. It has up to 6 clues, and 2 to 8 differently named varieties, among which its plots must divide evenly.
- Figures are in tonnes per hectare, to one decimal place. A true yield is from 0.1 to 99.9, and a soil bonus from −20 to +20.
- Averages are shown to two decimal places, and a half goes upward, so −0.125 is shown as −0.12. Orders are decided on exact totals, even when a table is sorted by a column.
- A layout's distortion is how much more soil bonus its luckiest variety got than its unluckiest, for each plot. The group's table starts with the least.
- A clue is only a hint. The officer may set the soil to agree with it or not.
- Everyone in a trial can learn who else has joined it, and who has handed in. A trainee's reasoning is shown with their layout.
- A code goes on working after the lock and the reveal, so a latecomer can look at the results.
- Work that hasn't been handed in stays on that device until the trainee signs out, and may go if their session ends or someone else signs in there. It doesn't count at the lock.
- A design that hasn't been saved stays on that device in the same way, unless its officer cancels it. Making its field smaller drops the bonuses that are cut off.
- A layout with every pair right is called lucky if its distortion is more than the smallest gap between two different true yields.
- While a trial is open or locked, the officer is shown its figures only after she confirms, in case her screen is on a projector. That includes the form for a copy of it, but not a form for editing that she left open in another tab.
- An officer can start a new draft from a copy of any of her trials. If she's demoted, she no longer sees them.
