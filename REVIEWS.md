# Reviews

## 2027-01-08, at ef8c482
I ran the built server, and used it through Chromium and by direct calls. I found three bugs, all in copying a trial, and no wrong harvest or leaked figure.

### What I tried
- **The sums.** I compared 240 layouts on 30 random fields of up to 8 by 8 with exact fractions, using many ties and the extreme figures. Every plot, average, wrong pair, count of dead heats, note on luck and worst case agreed. Renumbered blocks kept their record, and the ticket's case 7 gives 0.08 in every row.
- **Handing over:** to someone invited or joined, there and back over an unsaved edit, with a double click and a held Enter, and while a trainee had unsent work. In 100 races of two handovers, a join and a deletion, the trial was never handed over twice, or to someone who had joined.
- **Interruptions:** killing the server before a hand-in, two tabs on one layout or design, a closed tab, a lock and a reopening, a demotion, another account at the same browser, and Back after a sign-out.
- **Odd text:** markup, formulas, Arabic, emoji and namesakes, on the screens and in the spreadsheet. I also tried an officer's name of 100 letters at 390 pixels, and bonuses such as `1,5`, `−0.5` and `1.25`.

### Bugs
**1. Deleting a trial loses an unsaved copy of it.**
- *Input.* Olive opens a trial, and sees a mistake in it before anyone has joined. She can't edit it now, so she presses Make a copy and Show me. She changes the title to "Corrected copy", sets a true yield to 17.7, adds a row and types two bonuses. Before saving, she deletes the faulty trial in another tab.
- *Right answer.* She can still save her design. NOTES.md says that an unsaved design stays until she cancels it or signs out, or another account signs in, and she did none of those. The server accepts a copy of a deleted trial, too.
- *What it did.* The form was replaced by "That trial has been deleted, or you haven't joined it." A notice quoted "Corrected copy 17.7 3.3 4.4", with no labels and none of the figures that she had kept, and went at a reload. New trial gave a blank form. The design is still in the browser's storage, but I found no screen that shows it. It's also lost if she uses one tab, and goes Back to delete the trial. Nothing warns her before she deletes.

**2. A draft can't be copied from the page.**
- *Input.* Olive saves a draft, and looks for a way to copy it, so as to keep the design before she hands it to Pat.
- *Right answer.* She can. NOTES.md says that an officer can start from a copy of "any of her trials", and the ticket's case 1 begins with a draft and a saved copy of it.
- *What it did.* A draft offers only Delete, Hand over, Edit and Open to trainees. Make a copy appears once it's opened, which can't be undone. Typing the address `/new?like=ID` does work, but nothing on the page leads there.

**3. A former officer's copy form saves, if her colleague has deleted the trial.** README.md names this gap, but NOTES.md and the ticket rule it out. It does little harm, since she had seen the figures.
- *Input.* Olive has a copy form open, and its tab goes offline. The trial is handed to Pat, who deletes it. Olive presses Save draft, and the tab comes back online.
- *Right answer.* Nothing is saved: "A form that she left open to edit or copy it saves nothing."
- *What it did.* It saved the copy as a new draft of hers.

### For the owner to decide
README.md or NOTES.md names each of these, and I saw each happen.
- **A trial can be left with nobody to own it.** Once its officer is disabled, an admin can't hand it over, and can't even see a draft. If it goes to an invitation that's never accepted, it can't be handed on and the invitation can't be deleted. Officers who "fall ill" or "leave" are the ticket's reason for handing over.
- **A former officer can compete on her own figures.** Olive handed a trial to Pat, who opened an unchanged copy. Olive joined that, and her layout was accepted.
- **A copy gives its original away, and the other way round.** A trainee in both read the open copy's figures from the revealed original.
- **Reopening lets people copy.** An admin who had joined locked the trial, read Ann's layout, reopened it and handed in the same one.
- **A stranger with the code sees names and layouts, and can't be removed.** A new account joined after the lock and got them, including a disabled trainee's. Guessing isn't limited: 3,000 wrong codes took five seconds.
- **An unsaved design can be read from the browser's storage** after its officer's session ends.

These two aren't named anywhere, and could be as you want them.
- **After the reveal, no screen shows the code, or who joined without handing in.** The code still works for latecomers, but a colleague who is handed a revealed trial can't find it.
- **The list of trials slows as it grows.** An admin's has every trial that was ever opened, and those that anyone joined can't be deleted. With 300 trials it took 6 seconds to load if their fields were 4 by 6, and 16 seconds if they were 8 by 8.

## 2027-01-08, a second review, at 192396e
I used the built server through Chromium and by direct calls, where the review above hadn't looked. I found four more bugs, of which the first loses work. I found no wrong harvest or leaked figure, and didn't try the three bugs above again.

### What I tried
- **Older releases.** I built 3c32170, 962b39d and 3d0293f, and started this release on their data, with tabs left open. Figures, layouts and unsent layouts were kept, and a trial that was a draft, open or revealed could be handed over. Going back to an older release was refused.
- **Damaged data.** With its journal cut in half, or one byte of it changed, the server said so and didn't start.
- **Accounts:** resetting or changing a password with work unsent, signing out offline, being disabled under an open dialog, and inviting an address that's taken or already invited.
- **The forms:** two browsers resizing one draft or changing its varieties, typing a whole field on a slowed processor, touch, double clicks on Lock and Reopen, and a hand-in that waits offline through an edit or the lock.
- **Chance.** On 12 small fields, every row of Methods was as near the exact odds as 200 draws should be. In 600 draws within blocks, each of the 12 layouts came up 43 to 57 times.
- **Size.** With 100 trainees, six slopes and a field of 8 by 8, the lock showed in 4 seconds and the group's table in half a second.
- **Not tried:** backups, since `stet deploy` lacked one of its tools here, and any browser but Chromium.

### Bugs
**1. Resetting a forgotten password erases a trainee's unsent layout.**
- *Input.* Ann marks blocks, sows the field and types "Across the slope", without handing in. Her session ends. She presses "Forgot your password?", opens the mailed link in the same browser, and sets a password. She presses "Sign in with it", which is that screen's only button, signs in, and opens the trial.
- *Right answer.* Her work is back. NOTES.md says that it stays "until the trainee signs out, even if their session ends". She didn't sign out, and nobody else signed in.
- *What it did.* The field was bare, with no blocks or reasoning, and her words had gone from the browser's local storage. Nothing warned her. If she types the site's address in place of pressing that button, her work does come back. An officer's unsaved design is lost in the same way, but only if she was still signed in when she opened the link.

**2. Two varieties can be shown under one name.**
- *Input.* Olive names two varieties `KWS Zyatt` and `KWS  Zyatt`, the second with two spaces, and gives them true yields of 9.0 and 8.7. A pasted no-break space, zero-width space or soft hyphen is accepted too.
- *Right answer.* "Give each variety a different name", as she's told for a space at the end. NOTES.md asks for "differently named varieties", and counts two such names as one for trainees.
- *What it did.* The design was saved and opened, after which it can't be changed. The reveal said "KWS Zyatt beat KWS Zyatt by 0.20 t/ha", and "KWS Zyatt is truly 0.3 t/ha better, but KWS Zyatt's soil was richer by 0.50 t/ha."

**3. A trainee can appear under another's name, with no number.** It has to be done on purpose.
- *Input.* Ann Hale joins. So does someone named "Ann Hale" followed by U+2800, which is a blank, and someone named U+202E followed by "elaH nnA", which is drawn backward.
- *Right answer.* They can be told apart. Rule 14 says that no two trainees are shown under the same name, and NOTES.md ignores "characters that don't show".
- *What it did.* "Who has joined" showed all three as "Ann Hale". So it did a fourth, whose A was Cyrillic.

**4. In the design form, clues' marks can make a bonus unreadable.**
- *Input.* On a field of 4 by 6, put a slope, wet ground and stones in the north-west corner, ruts along the west edge, and shade along the north edge. Give the north-west plot a bonus of -1.3, and look at the edit form, 1280 pixels wide.
- *Right answer.* She can read the figure that she's setting. README.md says that "no mark covers a figure".
- *What it did.* The black digits were drawn on the dark mark for shade, and couldn't be read. It takes five marks in one plot. With four, one touches the minus sign.

### For the owner to decide
- **A saved copy shows a running trial's figures without asking.** The form for a copy asks first. Once that's saved unchanged, one press of Edit puts the same figures on the projector, while the original is still open.
- **Nobody can correct their name.** NOTES.md speaks of "a change of name", but an account that's in use has no way to make one. The first admin is "Admin" for good, so her trials are "run by Admin".
- **Inviting someone again replaces their role.** That's the only way to renew an expired invitation, and the form starts at trainee. So an admin who overlooks that demotes an invited officer, who may already have been handed a trial.
