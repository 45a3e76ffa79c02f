# Fair Trial

A web app that teaches trainee crop testers how uneven soil distorts a variety trial.

An officer designs a small field, with clues that trainees can see, and soil bonuses and true yields that they can't. Trainees join by a code, and each sows the field. She locks the layouts, the group discusses them, and she reveals the harvest. Everyone then sees what each layout would have yielded, and which pairs of varieties it put in the wrong order. They can go on to swap plots, and to see how strips, random layouts and blocks fare on the same soil.

NOTES.md has the rules, and what was decided where SPEC.md is silent.

## Starting it

    ADMIN_EMAIL=you@example.com ADMIN_PASSWORD=choose-a-long-one stet run --watch

Open http://127.0.0.1:8081, sign in, and press **New trial** and then **Fill in an example**. To be a trainee too, create an account in a private window. The code that would be mailed is printed in the terminal. An admin makes officers on the People screen, and can demote or disable any other admin. The server also starts with no settings, but then has no admin.

    stet prove              # proves the claims
    stet test --scripts     # runs the tests, which need Node 22.15 or later, and Chromium
    stet accept             # records the saved types, after they change

## What's proved
Of every mutation, in src/state.stet:
- A saved layout fills its trial's field, and gives every variety the same number of plots.
- Only its author saves a layout, in a trial that they've joined, while that's open. Nobody removes one.
- People only add themselves to a trial, and never to their own. A trial that someone has joined isn't deleted.
- A trial's plan and figures change only while it's a draft, and only by its officer. Only she or an admin changes its stage.
- A reveal comes only after a lock, and is final. No trial goes back to being a draft.

Of what's hidden, in src/secrecy.stet and src/access.stet:
- Until the reveal, a trial's figures make no difference to what anyone but its officer gets from the three queries that read figures.
- The one function that gives out saved layouts gives someone else's only if the trial is locked or revealed.

Of the sums, in share/:
- The check on a layout accepts just those that fill the field with equal shares of the trial's varieties.
- A plot yields its variety's true yield plus its soil bonus. In a design that passes its check, that's never below zero.
- The list of wrong pairs has just those in which the truly better variety harvests less. In each of them, the worse variety had the better soil.

The proofs take Stet's store and sign-in on trust.

## What's only tested
- All that the screens show. The page works out each harvest with the proved code, and tests compare what it draws with answers that were worked out by hand.
- Averages, distortion, the note that a layout was lucky, the comparison of methods, and the spreadsheet.
- That no other call gives away a figure or a layout, and that a stranger can't find a trial.
- That a valid request is saved as it was sent, and what happens with old screens, races, lost replies and restarts.

## Finding your way
- share/ has what the server and the page both use: the field, the design, the layout and the harvest.
- src/ is the server. Start at state.stet for the data and its rules, and access.stet for who may see what. The tests in src/screens/ drive the page against it.
- site/ is the page, which starts in site/src/app.stet.

The page uses Stet's look, data tables, tabs, dialogs, toasts, shortcuts, undo and icons. The field is drawn by hand, though its arrow keys use extra/data_table/cells. That package's grid edits records in columns and isn't a map, and extra/sortable shifts every item along, where a swap has to move just two plots.

## Putting it online
Stet's pages are experimental.

For a hosting service, run `stet release --verify --target x86_64-linux-gnu` and then `stet deploy docker`, which adds a Dockerfile and out/backup. Ship everything in out/, and give it these settings. `stet doc DEPLOY BACKUPS` has the rest.
- HOST=0.0.0.0 serves other machines, and PORT is 8080 by default. HOSTS lists the names that people call it by, separated by commas, such as notes.example.com or a router's nas.lan or nas.fritz.box. The server refuses any other, apart from an address or a local name such as localhost.
- STET_BEHIND_PROXY=https says that a proxy in front of it handles TLS. With no proxy, as on a local network, set it to `none`. Passwords and cookies then travel unencrypted.
- DATA is the folder that it saves in, which has to be on a disk that lasts. After the first start, set DATA_THERE=1, so that it won't start empty if that disk is missing. Back it up with `out/backup --from FOLDER --to NEW_FOLDER`, and never with cp.
- ADMIN_EMAIL and ADMIN_PASSWORD add an admin. Use an address that's yours, since its mail can reset the password. If no admin can sign in, a new address adds another.
- SMTP is the mail relay's HOST:PORT, and SMTP_LOGIN is user:password@HOST if it needs a login. MAIL_FROM is the sender's address, and SITE_URL is where a mail's links lead.
