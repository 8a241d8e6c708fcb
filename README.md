# Join Desk

Clay tablets reach a museum in fragments, and scholars often suspect that two of them belong together. In this web app, a scholar asks for two fragments to be tried, and one of the museum's catalogers tries them by hand. If they join, the credit goes to whoever asked first. While a request waits, no other scholar can see it.

The app uses four words in its own way.
- A **test** is a pair of broken edges on two fragments, such as IM 1 edge A with IM 2 edge C. Its result is a join, a mismatch or uncertain. An edge can only join one other, so a join rules out the tests that are still waiting for either of its edges.
- A **group** is the fragments that joins hold together. A fragment with no joins is a group of one.
- A **tray** is one group with all the tests that are waiting for it, so that they can be tried at one sitting.
- A **bench** is where a cataloger has the pieces that they've taken out of the store. It shows every test that those are wanted for, so that a fragile piece needn't come out twice.

[NOTES.md](NOTES.md) has the rules in full.

## Your first join
You need Stet, and Node 22.15 or later. Run this in the project's folder. It makes an empty catalog in data/, with one admin, who can do all that a cataloger can.

    ADMIN_EMAIL=admin@example.com ADMIN_PASSWORD=clay-tablets-2027 stet run

1. Open http://127.0.0.1:8080, and sign in with that address and password.
2. Press **Catalog**, and then **Add a fragment**. Type `IM 1` as its museum number and `A` under **Top**, and press **Save**. In the same way, add `IM 2`, with `C` under **Bottom**. Then press **Sign out**.
3. Now be a scholar. Press **Create an account**, enter `ann@example.com`, the name `Ann` and the same password, and press **Join**. No mail is sent yet, so look in the terminal for the line after "Your code to join". Enter that code, and press **Join** again.
4. Press **Groups**, and then **Ask for a test**. Choose `IM 1` and its edge A as the first fragment, and `IM 2` and its edge C as the second. Press **Send request**, and then **Sign out**.
5. Sign in as the admin again, press **Desk**, and open the tray for IM 1. Press **Take out** to bring both pieces to your bench. Choose **Join** on the test's card, and press **Record result**.
6. Press **Groups**. It draws IM 1 + IM 2 as one group, and says "Credited to Ann".

Anyone can join as a scholar. An admin invites catalogers under **Desk**, **People**, and admins can demote or disable each other.

## What's proved
`stet prove` proves these of the server, for any data that it can have. The proofs take Stet's store and sign-in on trust, and say nothing of a call that panics or runs out of time.

- **Joins.** An edge joins at most one other. A join rules out just the waiting and uncertain tests of its two edges, and undoing it straight away restores them. No test is ruled out unless a standing join has one of its edges.
- **Credit.** The same two edges in either order are one test, and a join is credited to the first in its line of askers. Asking, or changing a request to other edges, puts the caller last in that line. Nobody can take anyone else out of it.
- **The desk.** Only catalogers and admins change the catalog, record or undo a result, or move a piece. Every result, undoing and move is recorded in their name, and that record is never rewritten. A result is refused if the test's status has changed since they saw it, and a note by itself changes no status or credit.
- **Corrections.** No fragment is removed, and nor is an edge that a request names. No correction shifts an edge that has a result, by changing its side or its order on that side. Any other shift raises the edge's revision number, and a result that's sent with an old number is refused. The proofs about shifts are for a fragment whose labels all differ.
- **Groups and trays.** A group is just the fragments that a chain of joins leads to. Its tray has just the waiting tests that involve it, and every waiting test is on a tray in the desk's full list. Whatever is joined to a piece to fetch is fetched too, and the fragile ones are marked.
- **Benches.** Each piece is in the store or on one bench, and joined pieces are in the same place. A move is refused unless its pieces are as the mover saw them. A bench has just the waiting tests that involve its pieces. Its count of those for a group is zero just when none involves that group.
- **Secrets.** What a scholar reads, and is told on asking, withdrawing or changing edges, doesn't depend on anyone else's requests, on handling notes or on where the pieces are. A result shows that somebody asked, but only a join says who. This covers the calls that src/secrecy.stet lists, and leaves out signing in, what a photograph shows, and how long a reply takes. The compiler also checks that only a cataloger's call can read a note or a shelf.

A few rules aren't proved, but are checked on every save. No two fragments get the same museum number, no scholar asks beyond their limit, and no asker loses their name. A new release also refuses to start on saved data whose joins, requests and places disagree, and the proofs about groups, trays and benches rest on that.

## What's only tested
Everything else has tests and no proof. `stet test --scripts` runs them, including long random runs that are compared with a plain model.

- The whole page is only tested, including the drawings, the revision numbers that a card sends, a note that's being typed, and what's left in a browser's history.
- Tests check the order, counts and dates in each list, which notes and shelves it shows, and the words of each refusal. They also check that the first screen lists every group.
- Tests check how typing is read: which museum numbers are the same, that a fragment's labels all differ, and which text is blank.
- Tests cover photographs, accounts, invitations and the code in a test's address.
- Tests cover lost replies, crashes, restarts and people who act at once, and that the checks on every save let a proper call through.

## Limits
- **A reply's time can hint at a request.** Asking for or withdrawing a test takes about 0.05 to 0.15 ms longer if someone else has asked for it. That showed after some 2,000 calls for each guess, on the server's own machine, and it doesn't say who asked. Changing edges does much the same work, though 1,500 tries for each guess showed no difference.
- **A shared browser's history shows which single fragments were opened,** as a record, a tray or the start of a request, and so which were opened one after the other. It also has the catalog's searches, and any addresses that an earlier release left there. To hide those, use a private window or clear the history.
- **Corrections are judged one at a time.** Changing a side from "A, B" to "A", and then to "B, A", reorders A and B, but neither step counts as shifting A or stops a result for it.
- **A blank name that's already saved stays blank,** and so does its credit.
- **A scholar's limit on requests is for each account.** The only defense against someone with many accounts is to close joining, in share/joining.stet.
- **Large trays are slow to draw.** A tray of 2,000 tests took 25 seconds to open, and a bench with as many is slow too.
- **Not every damaged photograph is caught.** One is refused if it's cut short, its parts don't fit together, or it has no picture data. A PNG is also refused if a checksum fails, in any chunk or inside its packed pixels or color profile. JPEG, WebP and GIF have no checksums, so wrong or partly missing pixels are accepted, as they are in a PNG that was written wrongly. Look at a photograph once it's uploaded, and keep the original, since the app keeps no earlier ones.
- **Checking a PNG takes time.** One of 9 MB takes about 0.2 seconds, and one that's made to unpack to 10 GB takes 20.
- **A photograph from an earlier release keeps whatever that left in it,** such as a thumbnail, until it's uploaded again.
- **The drawings are diagrams** of what joins what, and the wedges on them are decoration.
- **The app is in English,** though notes and descriptions may be in Arabic.

## Finding your way
The server is in src/, the page is in site/src/, and share/ has the types that both use.

| To find | Look in |
|-|-|
| The saved data | src/state.stet, and its parts requests, findings, corrections and places |
| The rules for every save | src/rules.stet and invariants.stet |
| What anyone who is signed in calls | src/catalog.stet, overview.stet, asking.stet and account.stet |
| The desk's trays, benches and tests | src/trays.stet, benches.stet and test_page.stet, which share cards.stet and fetching.stet |
| The desk's other lists | src/register.stet for All requests, and history.stet for the log and its notes |
| What catalogers change | src/cataloging.stet, deciding.stet, moving.stet, people.stet and photos.stet |
| How groups and trays are worked out | src/grouping.stet and gathering.stet |
| How a photograph is checked and stripped | src/pictures.stet, and a file for each format in pictures/ |
| The proofs | the functions that they're about, src/promises.stet, secrecy.stet and proofs/ |
| The screens | site/src/, with the catalogers' in desk/, and a group's drawing in drawing/ |
| The tests | the .tests files, which share src/helpers/, and the scripts in test/ |

Of Stet's page parts, the app uses the look, data_table, zoomable, uploads, icons, combobox, dialog, tabs and toasts. It leaves tree_view, since a group can have rings and so isn't a tree, and relative_time, since credit goes by the date. A scholar's requests, a fragment's moves, and the short lists of pieces and notes are lists and not tables, since each row is a few sentences.

## Putting it online
For a hosting service, run `stet release --verify --target x86_64-linux-gnu` and then `stet deploy docker`, which adds a Dockerfile and out/backup. Ship everything in out/, and give it these settings. `stet doc DEPLOY BACKUPS` has the rest.
- HOST=0.0.0.0 serves other machines, and PORT is 8080 by default. HOSTS lists the names that people call it by, separated by commas, such as notes.example.com or a router's nas.lan or nas.fritz.box. The server refuses any other, apart from an address or a local name such as localhost.
- STET_BEHIND_PROXY=https says that a proxy in front of it handles TLS. With no proxy, as on a local network, set it to `none`. Passwords and cookies then travel unencrypted.
- DATA is the folder that it saves in, which has to be on a disk that lasts. After the first start, set DATA_THERE=1, so that it won't start empty if that disk is missing. Back it up with `out/backup --from FOLDER --to NEW_FOLDER`, and never with cp. Do that before an upgrade too, since an earlier release may not start on data that a later one has opened.
- ADMIN_EMAIL and ADMIN_PASSWORD add an admin. Don't use the example's. Choose an address that's yours, since its mail can reset the password. If no admin can sign in, a new address adds another.
- SMTP is the mail relay's HOST:PORT, and SMTP_LOGIN is user:password@HOST if it needs a login. MAIL_FROM is the sender's address, and SITE_URL is where a mail's links lead.
