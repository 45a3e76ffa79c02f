# Fair Trial

A web app that teaches trainee crop testers how uneven soil distorts a variety trial.

An officer designs a small field, with clues that trainees can see, and soil bonuses and true yields that they can't. Trainees join by a code, and each sows the field, in blocks if they choose to or she requires it. She locks the layouts, the group discusses them, and she reveals the harvest. Everyone then sees what each layout would have yielded, and which pairs of varieties it put in the wrong order. Any blocks are judged apart from luck, by their worst case and by 200 fresh draws within them. Everyone can go on to swap plots, and to see how strips, random layouts and blocks fare on the same soil. At any stage, an officer can hand her trial over to a colleague.

NOTES.md has the rules, and what was decided where SPEC.md is silent.

## Starting it

    ADMIN_EMAIL=you@example.com ADMIN_PASSWORD=choose-a-long-one stet run --watch

Open http://127.0.0.1:8081, sign in, and press **New trial** and then **Fill in an example**. To be a trainee too, create an account in a private window. The code that would be mailed is printed in the terminal. An admin makes officers on the People screen, and can demote or disable any other admin. The server also starts with no settings, but then has no admin.

    stet prove              # proves the claims
    stet test --scripts     # runs the tests, which need Node 22.15 or later, Python 3.10 and Chromium
    stet accept             # records the saved types, after they change

## Before you run a trial
- **Reopening lets trainees copy.** The lock shows everyone all the layouts. If you then reopen the trial, anyone can hand in a layout that they saw.
- **An admin who takes part can look first.** They can lock the trial, read everyone's layouts, reopen it and change their own. They can also reveal it, though they never see the figures before the others do.
- **A copy has its original's figures until you change them.** The form only warns you. If you keep them, revealing either trial gives away the other. A former officer can't join the trial that she handed over, but she can join a colleague's copy of it.
- **Hand a trial over before its officer is disabled or demoted.** Nobody else can, not even an admin. The same goes for a colleague who never accepts her invitation.
- **A code works for ever.** It can't be changed, and anyone may make an account. Whoever gets the code can join at any stage, and sees the trainees' names, their layouts and reasoning from the lock, and the figures from the reveal. So give it only to your group.
- **Wrong codes aren't limited.** There are about 850 billion, but a program that keeps guessing could hit one in time. Look over who has joined before you lock.
- **Nobody can be taken out of a trial,** even if they joined by mistake, and a trial that someone has joined can't be deleted. You can disable a trainee's account, but they still count as having joined, and their name, layout and reasoning are still shown.
- **On a shared computer, sign out.** That erases an unsaved design or copy. If your session just ends, the design waits in the browser's storage until you sign in again, and is erased if anyone else does first. Until then, someone who dug into that storage could read it.

## Known limits
- Names that are made to look alike, by another alphabet, a blank symbol or a change of direction, count as different. That goes for trainees and for varieties.
- A former officer's copy form may save once the original has been deleted.
- In the design form, four or more marks in one plot can overlap its bonus.
- A draft shows its figures without asking, even if it's a copy of a running trial.
- A list of hundreds of trials takes seconds to appear.
- A name can't be changed once its account is in use.
- Inviting someone again replaces their role.

## What's proved
The proofs cover what the server saves and sends, and the sums. What the screens then show is only tested. The proofs take Stet's store and sign-in on trust, and say nothing of how long a reply takes, or of a call that panics.

Of every change that anyone can ask the server for, in src/state.stet:
- A saved layout fills its trial's field, and gives every variety the same number of plots.
- If a saved layout has blocks, they're numbered from 1 with no gaps, and every plot is in just one. Each is in one piece, joined by sides, and has every variety exactly once. If its trial requires blocks, it has them.
- Only its author saves a layout, in a trial that they've joined, while that's open. Nobody removes one.
- People only add themselves to a trial, and never to one that is or was their own. Until the reveal, it isn't handed to anyone who has joined it. A trial that someone has joined isn't deleted.
- A trial's figures and its plan, which is all of its design that trainees see, change only while it's a draft, and only by its officer. That includes whether it requires blocks. Only she or an admin changes its stage.
- A trial has exactly one officer, though her account may since have been disabled or demoted. Only she hands it over, and that leaves its plan, figures, stage and code as they were.
- A reveal comes only after a lock, and is final. No trial goes back to being a draft.
- Every trial has figures, with a bonus for each of its plots and a true yield for each of its varieties. They belong to its officer, and are deleted with the trial.

Of what's saved and sent, in src/designs.stet, src/running.stet, src/taking_part.stet and src/trials.stet:
- Joining puts someone in just the trial whose code they typed. Tidying its spaces, hyphens and case is only tested.
- A trial that's moved on goes to the stage that was asked for. Moving or deleting one changes no other's stage or plan.
- While a trial is open, anyone who has joined can hand in any layout that fills the field with equal shares and keeps the rules for blocks. It can only be refused if their screen was out of date about what they last handed in.
- A new design or a layout that's accepted is saved unaltered, blocks and all. After an edit, the design that's sent back is the one that was saved. That it has her changes is only tested.
- A trial is listed for, and sent to, just these people: its officer unless she's been demoted, those who have joined it, and admins once it's been opened. Only its officer and admins get its code with it.
- Only its officer is sent its design, to copy it, or to edit it while it's a draft. An officer isn't refused the form for a copy because its trial has been deleted, and is never told that a trial which is or was hers has gone while it's still there.
- A trial is sent with the plan and the stage that were saved, and after the reveal with its own figures. The name after "run by" is only tested.
- Its list of trainees has everyone who has joined, and nobody else. From the lock onward, it has every layout that was handed in, with its blocks, under the account that handed it in. Who is marked "(you)" or "Handed in" is only tested.
- No two trainees in that list have the same name. It's only tested that case, extra spaces and characters that don't show are ignored, that each gets their own name with the right number, and that a later joiner never changes it.

Of handing over, in src/handover.stet, src/designs.stet and src/people.stet:
- A handover is accepted just when the trial's officer asks for it, her screen has the trial's latest version, and she picks another officer or admin who isn't disabled. Until the reveal, that mustn't be someone who has joined. That an edit or a change of stage puts older screens out of date is only tested.
- The trial and its figures then belong to the colleague who was picked, and older screens are out of date. No other trial changes, and nor does who has joined, or any layout.
- A former officer can't save a copy of the trial, unless it has come back to her or been deleted. That relies on the form saying which trial it copies, which is only tested. Nothing stops her from typing the same design again.
- An invitation isn't deleted while its colleague has a trial.

Of what's hidden, in src/secrecy.stet and src/main.stet. Each rule is about one trial, and doesn't stop a copy with the same figures from giving it away:
- Until the reveal, nobody but a trial's present officer can learn anything of its figures by listing, viewing, editing, copying or handing over a trial. Not even a refusal depends on them.
- While a trial is open, nobody but a layout's author can learn anything of its plots, blocks or reasoning by listing, viewing or copying a trial, or by handing in their own. They can tell that one was handed in. After a reopening, they've already seen it.
- No other call looks inside saved figures or layouts. That no call copies them to where others can see them, or gives them away by comparing them, is only tested.

Of a design, in share/design.stet:
- Its check accepts just those that are within the limits in NOTES.md. It compares varieties' names by the same code as trainees'. That this ignores case, extra spaces and characters that don't show is only tested.
- Each plot keeps the bonus that the officer put in its row and column, and each variety keeps its name and its true yield. Putting the plan and the figures back together gives her design again.

Of the sums, in share/:
- The check on a layout accepts just those that fill the field with equal shares of the trial's varieties.
- The check on blocks accepts just those that keep the rules above. What a refusal says is only tested.
- A plot yields its variety's true yield plus its soil bonus. In a design that passes its check, that's never below zero.
- The wrong pairs are just those in which the truly better variety harvests less. In each of them, the worse variety had the better soil. The dead heats are just those that truly differ and harvest the same.
- No pair is listed twice, or as both wrong and a dead heat.
- Distortion is the gap between the soil that the luckiest variety got and the unluckiest's. A layout with none gets every pair right.
- A layout is lucky just if it has every pair right, and its distortion is more than the gap between some two different true yields.
- A layout's averages are rounded to the nearest hundredth, with a half going upward. That never reverses an order, and a true yield and its rounded soil add up to its rounded harvest.
- The average distortion of a method or a set of blocks is rounded in the same way, in site/src/methods.stet. The 200 draws, and adding them up, are only tested.
- No layout in a set of accepted blocks has more distortion than their worst case, and some layout in them has just that much. The worst case with no blocks is only tested, against every layout of some small fields.
- A trainee's harvest is worked out from just the trial's figures and the plots that they sowed, in site/src/results.stet. So blocks can't change it, or its wrong pairs, distortion or luck. That every layout gets a harvest is only tested.
- Ordering the harvests for the group's table loses none of them, and puts the least distortion first, in site/src/group.stet.

Of the page, in site/src/app.stet:
- Only the frame that has the "Sign out" button can sign anyone out, which is what erases their unsent work. That the work then outlasts a password reset is only tested.

## What's checked as it runs
- Only staff can set someone else's name. That's checked after each change, and isn't proved.
- The limits on one value, such as a yield's range, a title's length or a layout's equal shares, are checked whenever one is received.
- If another release saved the data, the server checks at its start that every trial has figures, and that they and its layouts fit it, blocks and all. If not, it doesn't start. The other rules are about changes, and say nothing of older rows.

## What's only tested
- All that the screens show, and that the forms send what was typed. The page works out each harvest with the proved code, and tests compare what it draws with answers that were worked out by hand. That includes the headline, the notes on luck and dead heats, and sorting a table by a column.
- That an officer's screen asks before it shows a running trial's figures, that a tab that she left open stops showing them, and that unsaved work outlasts a reload, a stray click or the end of a session.
- That an unsaved copy outlasts its trial, and is offered in her list with no figure. site/src/copies.stet finds its changes by the name that Stet keeps them under, and src/screens/copies.tests fails if a new Stet changes that.
- That someone who resets her password isn't let into the account that was signed in at that browser.
- That a trial which was saved with two matching variety names still runs, and can be edited or copied.
- Who is offered as a colleague, what a refused handover says, that a former officer's open tabs stop showing the figures, and that trainees keep their unsent work. That a trial from before there were handovers can be handed over was checked by hand.
- That a sign-out erases unsaved work, and that no other account is shown it. Another account's sign-in erases an unsaved design too. Stet has no call for that, so site/src/leftovers.stet goes by the names that Stet stores it under. test/shared_computer.py searches a real browser's storage, and fails if a new Stet changes them.
- Marking blocks, and undoing that. That lots drawn within blocks keep what's sown, and give each way of completing them about equally often.
- The blocks' records, and that the same blocks have the same one however they're numbered or sown. test/largest_group.py times the group's table for 40 sets of blocks.
- That a form for editing or copying starts from the saved design, and that resizing a field loses no bonus.
- Where things are drawn: that long names fit a phone, that a slope's mark points downhill, that no mark covers a figure outside the design form, and that no block's number or outline covers anything. These are measured in Chromium.
- The rank chart, the comparison of methods with its averages, and the spreadsheet.
- That the server accepts a valid design, code, change of stage or deletion.
- That no call tells a stranger that a trial exists.
- What happens with old screens, races, lost replies and restarts.

## Finding your way
- share/ has what the server and the page both use: the field, the design, the layout, its blocks and their worst case, the harvest and the numbering of namesakes.
- src/ is the server. Start at state.stet for the data and its rules, and access.stet for who may see what. The tests in src/screens/ drive the page against it.
- site/ is the page, which starts in site/src/app.stet.

The page uses Stet's look, data tables, tabs, dialogs, combobox, toasts, shortcuts, undo, drafts and icons. It hides the list of drafts whose form has gone, which would show figures with no warning. The field and its blocks are drawn by hand, though its arrow keys use extra/data_table/cells. That package's grid edits records in columns and isn't a map, and extra/sortable shifts every item along, where a swap has to move just two plots. A slope's mark is drawn by hand too, since the icons have no dip.

## Putting it online
Stet's pages are experimental.

For a hosting service, run `stet release --verify --target x86_64-linux-gnu` and then `stet deploy docker`, which adds a Dockerfile and out/backup. Ship everything in out/, and give it these settings. `stet doc DEPLOY BACKUPS` has the rest.
- HOST=0.0.0.0 serves other machines, and PORT is 8080 by default. HOSTS lists the names that people call it by, separated by commas, such as notes.example.com or a router's nas.lan or nas.fritz.box. The server refuses any other, apart from an address or a local name such as localhost.
- STET_BEHIND_PROXY=https says that a proxy in front of it handles TLS. With no proxy, as on a local network, set it to `none`. Passwords and cookies then travel unencrypted.
- DATA is the folder that it saves in, which has to be on a disk that lasts. After the first start, set DATA_THERE=1, so that it won't start empty if that disk is missing. Back it up with `out/backup --from FOLDER --to NEW_FOLDER`, and never with cp.
- ADMIN_EMAIL and ADMIN_PASSWORD add an admin. Use an address that's yours, since its mail can reset the password. If no admin can sign in, a new address adds another.
- SMTP is the mail relay's HOST:PORT, and SMTP_LOGIN is user:password@HOST if it needs a login. MAIL_FROM is the sender's address, and SITE_URL is where a mail's links lead.
