# Join Desk

Do these fragments join? Scholars name a broken edge on each of two clay tablet fragments, and a museum's catalogers try the pieces by hand. The app draws the groups as they grow, rules out requests for edges that are taken, and gathers each group's waiting tests onto one tray, so that fragile pieces come out less often.

    ADMIN_EMAIL=you@example.com ADMIN_PASSWORD=… stet run    # then open http://127.0.0.1:8080

It needs Node 22.15 or later. Sign in as that admin to add fragments under Catalog, and to invite catalogers under Desk, People. Anyone can join as a scholar, with a code that's mailed to them, and `stet run` prints the mail. Admins can demote or disable each other. [NOTES.md](NOTES.md) has the rules, and the questions that are still open.

## What's proved
`stet prove` proves these for any saved data, taking Stet's store on trust.

- An edge joins at most one other edge.
- The same two edges, in either order, are one test.
- A join is credited to the first in its line of askers. People can only join the end of a line or leave it themselves, and not while the test has a result.
- A join rules out the open tests of its two edges, and changes no other test's status. Undoing it straight away restores each of them, and no test is ever ruled out unless a join that still stands has one of its edges.
- Only catalogers and admins change the catalog, or record or undo a result. Each result and undoing is logged in their name, and the log is never rewritten.
- The code that saves a result accepts every test that has been asked for and is waiting or uncertain, and no other.

The compiler also checks that handling notes and storage places are only opened by one function, which takes a cataloger's credentials.

## What's only tested
`stet test --scripts` runs these.

- That a scholar can't tell what others are waiting on, what a note says, or where a piece is kept. The tests play a scene with the secret and without it, and compare the replies. They don't compare timing, and an open page can tell when something has been saved, though not what.
- Finding the groups and filling the trays, which are compared with a plain model over long random runs.
- That museum numbers are unique, and that an edge keeps its label while a request names it.
- Screens that are out of date, catalogers who act at once, lost replies, crashes and restarts.
- Everything on the page, including the drawings, and the name that's shown for a credit.

## Finding your way
- src/state.stet and its parts are the saved data, and src/rules.stet has the rules for every change. src/promises.stet has the proofs about ruling out and restoring.
- Scholars call src/catalog, overview and asking. Catalogers also call cataloging, photos, bench, deciding, register and history.
- site/src/ has the screens, with the catalogers' in desk/, and drawing/ lays out and draws a group. share/ has the types that both sides use.

The drawings are diagrams of what joins what, and the wedges on them are decoration. The app is in English, though notes and descriptions may be in Arabic.

Of Stet's page parts, it uses the look, data_table, zoomable, uploads, icons, combobox, dialog, tabs and toasts. It leaves tree_view, since a group can have rings and so isn't a tree, and relative_time, since credit goes by the date. A scholar's requests, and the short lists beside a drawing, are lists and not tables, since each row is a few sentences.

## Putting it online
For a hosting service, run `stet release --verify --target x86_64-linux-gnu` and then `stet deploy docker`, which adds a Dockerfile and out/backup. Ship everything in out/, and give it these settings. `stet doc DEPLOY BACKUPS` has the rest.
- HOST=0.0.0.0 serves other machines, and PORT is 8080 by default. HOSTS lists the names that people call it by, separated by commas, such as notes.example.com or a router's nas.lan or nas.fritz.box. The server refuses any other, apart from an address or a local name such as localhost.
- STET_BEHIND_PROXY=https says that a proxy in front of it handles TLS. With no proxy, as on a local network, set it to `none`. Passwords and cookies then travel unencrypted.
- DATA is the folder that it saves in, which has to be on a disk that lasts. After the first start, set DATA_THERE=1, so that it won't start empty if that disk is missing. Back it up with `out/backup --from FOLDER --to NEW_FOLDER`, and never with cp.
- ADMIN_EMAIL and ADMIN_PASSWORD add an admin. Use an address that's yours, since its mail can reset the password. If no admin can sign in, a new address adds another.
- SMTP is the mail relay's HOST:PORT, and SMTP_LOGIN is user:password@HOST if it needs a login. MAIL_FROM is the sender's address, and SITE_URL is where a mail's links lead.
