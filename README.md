# Fair Trial

Fair Trial is a web app that teaches trainee crop testers how uneven soil distorts a variety trial.

A trials officer designs a small field. She gives each plot a hidden soil bonus and each variety a hidden true yield, and offers clues such as a slope or a wet corner. Each trainee then decides which variety to sow in each plot. At the reveal, everyone sees what each layout would have harvested, and which pairs of varieties it would have put in the wrong order.

## Starting it
Run this in the project's folder, and open http://127.0.0.1:8081.

    ADMIN_EMAIL=you@example.com ADMIN_PASSWORD=choose-a-long-one stet run --watch

Sign in with that address and password. You're then an admin, who can do all that an officer can. An admin also makes officers on the People screen, and can demote or disable any other admin.

## Running a lesson
This small lesson has a field of two terraces, and the southern one has much richer soil.

1. **Design the trial.** Press **New trial**. Enter the title Terraces and the crop Winter wheat. Remove variety D, and name the others Alder, Birch and Cedar, with true yields of 9.0, 8.7 and 8.4. Press **Add a clue**, and choose Slope and south edge. Choose 2 rows and 3 columns, type these bonuses, and press **Save draft**.

       0.0  0.1  0.2
       1.0  1.1  1.2

2. **Open it.** Press **Open to trainees** and then **Open it**. The screen shows the code that trainees join with.

3. **Sow it as Ann.** In a private window, press **Create an account** and make one for Ann. On your own machine, the email that confirms her address is printed in the terminal. Enter the trial's code and press **Join trial**. Click the north-west plot and type `abccba`, which sows ABC in the north row and CBA in the south. Press **Mark blocks** and then **Blocks along the rows**. A block is a group of plots whose soil looks alike, and it has every variety once. Press **Hand in**.

4. **Sow it as Bo.** Sign out in that window, and make an account for Bo. Join in the same way, type `abacbc`, and hand that in with no blocks.

5. **Lock it.** In your first window, press **Lock the layouts**. Everyone now sees both layouts, so ask the group which they would trust.

6. **Reveal it.** Press **Reveal the harvest** and then **Reveal it**.

The **Harvest** tab shows one layout at a time, which you choose under **Layout by**. Expect these averages, in tonnes per hectare. A layout's distortion is how much more soil bonus its luckiest variety got than its unluckiest, for each plot.

| Layout by | Alder | Birch | Cedar | Distortion | Pairs in the wrong order |
|-|-|-|-|-|-|
| Ann | 9.60 | 9.30 | 9.00 | 0.00 | None |
| Bo | 9.10 | 9.30 | 9.50 | 1.00 | 3 of 3 |

Ann gave every variety a plot on each terrace. Bo put all his Alder on the poor one and all his Cedar on the rich one, so the worst variety looks the best. Ann's harvest also judges her blocks: no layout in them has a distortion above 0.20, where one with no blocks can have 1.10.

The **Group** tab compares the layouts and offers a spreadsheet, and **What if?** lets anyone swap plots. **Methods** draws 200 layouts by each of the usual methods. Here, "Completely random" gets a pair wrong in 103 of them, and "Blocks along the rows" in none.

For a larger field, press **Fill in an example** in step 1. An officer can also require blocks, reopen a locked trial, copy a trial for another group, or hand it over to a colleague. NOTES.md has the rules.

## Before you run a trial
- **Reopening lets trainees copy.** The lock shows everyone all the layouts. If you then reopen the trial, anyone can hand in a layout that they saw.
- **An admin who takes part can look first.** They can lock the trial, read everyone's layouts, reopen it and change their own. They can also reveal it, though they never see the figures before the others do.
- **A copy has its original's figures until you change them.** The form only warns you. If you keep them, revealing either trial gives away the other. A former officer can't join the trial that she handed over, but she can join a colleague's copy of it.
- **Hand a trial over before its officer is disabled or demoted.** Nobody else can, not even an admin. The same goes for a colleague who never accepts her invitation.
- **A code works for ever.** It can't be changed, and anyone may make an account. Whoever gets the code can join at any stage, and sees the trainees' names, their layouts and reasoning from the lock, and the figures from the reveal. So give it only to your group.
- **Wrong codes aren't limited.** There are about 850 billion, but a program that keeps guessing could hit one in time. Look over who has joined before you lock.
- **Nobody can be taken out of a trial,** even if they joined by mistake, and a trial that someone has joined can't be deleted. You can disable a trainee's account, but they still count as having joined, and their name, layout and reasoning are still shown.
- **On a shared computer, sign out.** That erases an unsaved design or copy. If your session just ends, the design waits in the browser's storage until you sign in again, and is erased if anyone else does first. Until then, someone who dug into that storage could read it.

## Known limits
- Names that are made to look alike, by another alphabet, a blank symbol or a change of direction, count as different. That goes for trainees and for varieties.
- A former officer's copy form may save once the original has been deleted.
- In the design form, four or more clues' icons in one plot can overlap its bonus.
- A draft shows its figures without asking, even if it's a copy of a running trial.
- A list of hundreds of trials takes seconds to appear.
- A name can't be changed once its account is in use.
- Inviting someone again replaces their role.

## What's proved and what's tested
These things are proved for every input. The proofs take Stet's store and sign-in on trust, and say nothing of how long a reply takes, or of a call that panics.

- A layout is saved only if it fills the field with equal shares and keeps the rules for blocks. Only its author saves it, while the trial is open, and it's saved just as it was sent. Until the lock, such a layout from a trainee who has joined is only refused if their screen was out of date.
- A trial's stages come in order, and a reveal is final. Only its officer changes its design, and only while it's a draft. Only she or an admin moves it on.
- Only its officer hands a trial over, and that changes none of its design, stage, code, trainees or layouts.
- People only add themselves to a trial, and never to one that is or was their own. A trial that someone has joined isn't deleted.
- A trial is sent only to its officer, to those who have joined it, and to admins once it's been opened.
- Until the reveal, listing, viewing, editing, copying or handing over a trial tells nobody but its officer anything of its figures. A copy that has the same figures can still give them away.
- While a trial is open, listing, viewing or copying it, or handing in a layout, tells nobody anything of someone else's layout, except that it was handed in.
- Each plot yields its variety's true yield plus its soil bonus, whatever the blocks are. The wrong pairs are just those in which the truly better variety harvests less. Dead heats, distortion, luck, the rounding of averages and a set of blocks' worst case follow their rules too.
- No two trainees in a trial are sent under matching names, and a design is refused if two varieties' names match. What counts as a match is only tested.

Three things are checked as the server runs, and aren't proved. Only staff can set someone else's name, each value that's received has to be within its limits, and data from another release has to fit together before the server starts on it.

The rest is only tested. That includes all that the screens show and the forms send, the 200 draws, the worst case with no blocks, the spreadsheet, unsent work, and keeping figures off a projector. It also includes races, lost replies and restarts, and that no other call gives away figures or layouts.

## Working on it
    stet prove              # proves the claims
    stet test --scripts     # runs the tests, which need Node 22.15 or later, Python 3.10 and Chromium
    stet accept             # records the saved types, after they change

The server is in src/, the page is in site/, and what they both use is in share/. AGENTS.md says where to start.

The page uses Stet's look, data tables, tabs, dialogs, combobox, toasts, shortcuts, undo, drafts and icons. It hides Stet's list of unsaved drafts, which would show figures with no warning. The field is drawn by hand, since extra/data_table's grid isn't a map, and extra/sortable shifts every item along where a swap moves just two. So is a slope's icon, since Stet's icons have no dip.

## Putting it online
Stet's pages are experimental.

For a hosting service, run `stet release --verify --target x86_64-linux-gnu` and then `stet deploy docker`, which adds a Dockerfile and out/backup. Ship everything in out/, and give it these settings. `stet doc DEPLOY BACKUPS` has the rest.
- HOST=0.0.0.0 serves other machines, and PORT is 8080 by default. HOSTS lists the names that people call it by, separated by commas, such as notes.example.com or a router's nas.lan or nas.fritz.box. The server refuses any other, apart from an address or a local name such as localhost.
- STET_BEHIND_PROXY=https says that a proxy in front of it handles TLS. With no proxy, as on a local network, set it to `none`. Passwords and cookies then travel unencrypted.
- DATA is the folder that it saves in, which has to be on a disk that lasts. After the first start, set DATA_THERE=1, so that it won't start empty if that disk is missing. Back it up with `out/backup --from FOLDER --to NEW_FOLDER`, and never with cp.
- ADMIN_EMAIL and ADMIN_PASSWORD add an admin. Use an address that's yours, since its mail can reset the password. If no admin can sign in, a new address adds another.
- SMTP is the mail relay's HOST:PORT, and SMTP_LOGIN is user:password@HOST if it needs a login. MAIL_FROM is the sender's address, and SITE_URL is where a mail's links lead.
