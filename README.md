# Join Desk

Do these fragments join? Scholars name a broken edge on each of two clay tablet fragments, and a museum's catalogers try the pieces by hand. The app draws the groups as they grow, rules out requests for edges that are taken, and gathers each group's waiting tests onto one tray. A cataloger takes a tray out to their bench, which shows every test that its pieces are wanted for, so that a fragile piece stays out until those are done.

    ADMIN_EMAIL=you@example.com ADMIN_PASSWORD=… stet run    # then open http://127.0.0.1:8080

It needs Node 22.15 or later. Sign in as that admin to add fragments under Catalog, and to invite catalogers under Desk, People. Anyone can join as a scholar, with a code that's mailed to them, and `stet run` prints the mail. Admins can demote or disable each other. [NOTES.md](NOTES.md) has the rules.

## What's proved
`stet prove` proves these of the server, for any data that it can have. They take Stet's store and sign-in on trust, and say nothing of a call that panics or runs out of time. A call that's "accepted" here still has to pass the checks in the next section, and that those let it through is only tested.

A *test* is a pair of edges, and its *line* is everyone who has asked for it, in turn for the credit. A test is *open* if it's waiting or uncertain.

**Joins and results**
- An edge joins at most one other edge, and the same two edges, in either order, are one test.
- A test shows as joined or a mismatch just when that's its result. Any other test is ruled out just when a standing join has one of its edges. The rest show as uncertain if that's their result, and as waiting if they have none.
- A join rules out the open tests of its two edges, and changes no other test's status. Undoing it straight away restores each of them, and no test is ever ruled out unless a join that still stands has one of its edges.
- Only catalogers and admins change the catalog, or record or undo a result. Each result and undoing is logged in their name, with the note or reason that they gave, and the log is never rewritten.
- A result is accepted just when its test has been asked for, is open, is as the cataloger saw it, is sent with the present revision of both its edges, and, for a join, has both fragments in one place. An undoing is accepted just when there's a result, it's as they saw it, and they give a reason that isn't blank.
- A note by itself is accepted just when it's a cataloger's, both edges are in the catalog, and it isn't blank. It's logged as a note, in their name. It changes no status, request or credit, and nothing that a colleague's result is checked against.
- A fragment is never removed, and nor is an edge that a request names.
- An edge's revision goes up just when a correction moves or removes it, and never goes back. So a result that's sent with the revisions from before a move is refused, even if the edge has been moved back. That a card sends those from when it appeared, and what the refusal names, are only tested.
- While a test has a result, no correction puts either of its edges on another side, or changes its order with a label that stays on its side. That, and what counts as a move for a revision, are proved for a fragment whose labels all differ. Refusing a label that's used twice is only tested.

**Requests and credit**
- A request is accepted just when its edges are in the catalog and on two fragments, the test has no result, the caller isn't in its line already, and they're a cataloger or have under 500 requests with no result. It's then saved last in that line.
- A withdrawal is accepted just when the test has no result. It takes the caller out of that line, and nobody else.
- Only its asker can change a request's edges, and only while it has no result. Given that, a change to other edges is accepted just when they're in the catalog, one on each of the same two fragments, and their test has no result and doesn't have the asker in its line already.
- A changed request is saved last in its new line, with its reason and date, and leaves its old one. So whoever else was first for a credit still is.
- A change of edges leaves its asker with as many requests as before, and alters no other line, and no result, note or place. One that's refused, or is to the edges that the request already has, alters nothing.
- No call alters a line except by putting its own caller last or taking them out. The compiler keeps the code for that to asking, withdrawing and changing edges.
- A scholar's list has every test that they've asked for and no other, each with its status. The reason and date that it shows are only tested.
- A join is credited to the first in its line, and is sent with that person's name.

**Groups and trays**
- A fragment's record has each of its edges, with the join that stands there if there is one. A test that's ruled out names a standing join for each of its taken edges, and no other join.
- The group on a fragment's record, on a tray or on the first screen has just the fragments that a chain of joins leads to. The code that finds it also gives just the joins between them.
- A group's tray has every waiting test that involves any of its fragments, and no other. Every waiting test is on some tray in the desk's full list.
- Whatever is joined to a piece to fetch is itself a piece to fetch. A test's page fetches just the groups of its two fragments, and a tray just its own group and those of its tests. A piece to fetch is marked fragile just when the catalog says so, and a tray's card just when one of its pieces is. Each piece is sent with the bench that it's on, if any, and its count of trips.

**Places and benches**
- Each piece is in the store or on one bench, and joined pieces are always in the same place.
- Only catalogers and admins move a piece, and only to the store or their own bench. Each change of place is saved as a move, with from where, to where, by whom and when, and no move is ever rewritten. No request, result, undoing, note or correction changes a place, and the compiler keeps the code for that to the three moves.
- A move changes the places of just the pieces that it was sent, and nothing but places and moves. A piece gains a trip just when it leaves the store.
- No move is accepted unless it's sent just the pieces of its tray, test or group, and none of them has moved since it was shown. Given that, taking out is accepted just when no colleague has any of them, and taking over just when a colleague has the group. Putting back a group that was shown with no waiting tests is accepted just when it's out, and still has none.
- A bench has just the pieces that are on it, in whole groups. Its tests that are ready are just the waiting ones with both fragments there, and those that need more pieces are just the waiting ones with one. Each of those is sent with the whole group of its other fragment.
- A group on a bench has a count of its waiting tests, which is zero just when none involves it. The page shows zero as "Can go back".

**Secrets** (src/secrecy.stet)
- What a scholar gets from the catalog, a fragment's record or photograph, the first screen and their own list doesn't depend on anyone else's requests, on the desk's log and its notes, or on where the pieces are. Nor does the answer when they ask, withdraw or change edges. That includes refusals, counts and order.
- Someone else's asking, withdrawing or changing of edges changes none of that. A result is public, and so shows that somebody asked. But it doesn't give away its note, or who asked, except for a join's first asker. Nor does an undoing give away its reason, and neither a move nor a note that's saved by itself shows at all.
- Adding or correcting a fragment copies its shelf to nothing that a scholar can read. The compiler checks that only a cataloger's call can open a note or reach a shelf. That a scholar's replies don't vary with a shelf rests on that check and on tests, and has no proof of its own.
- The calls that these proofs cover are listed by hand, so a new one isn't covered until it's added. But the compiler keeps any other call from using the code that asks, withdraws, changes edges, records, undoes, saves a note or moves a piece. The proofs leave out joining, signing in and passwords, what a photograph shows, and how long a reply takes.

**A reply's time can hint at a request.** Asking for or withdrawing a pair takes about 0.05 to 0.15 ms longer if someone else has asked for it. That showed after some 2,000 calls for each guessed pair, on the server's own machine, and it doesn't say who asked. Changing to or from a pair does much the same work, though 1,500 tries for each pair showed no difference.

## What's checked as it runs
- Nothing is saved that gives a fragment another's museum number.
- Nothing is saved that takes a scholar's count of requests beyond their limit, or further beyond it.
- A search that's longer than a screen would send is refused.
- Nothing is saved that removes the name of anyone who has asked for a test.
- A new release doesn't start on saved data in which an edge joins two others, a request names an edge that isn't there, a result has no request, joined pieces are apart, or a piece that isn't in the catalog has a place. The proofs about groups, trays and benches rest on that.

## What's only tested
`stet test --scripts` runs these.

- The secrets on the running server. The tests play fixed and random scenes with a secret and without it, and compare the replies.
- That the first screen lists every group, and that the desk lists no tray whose tests are all on another. Statuses, changes of edges, groups, trays, moves and benches are also compared with a plain model over long random runs.
- That the check on a scholar's limit lets their 500th request and any change of edges through, and what a refused change says.
- The order of each list, its counts, and the date that the desk gives a test. Which of the pieces to fetch are shown as joined, their shelves, and which notes the log, a tray or a bench shows.
- Putting back a group that has waiting tests, once the page has asked. Which benches the desk lists, which trays' cards say that pieces are out, when a bench says that a piece left the store, and the place, trips and moves on a fragment's record.
- The names that are put to benches, and what a refused move or join says.
- That a correction is accepted if it moves no edge that has a result, and what its refusal names if it does.
- Which museum numbers count as the same, how labels are read, and which names, reasons and notes count as blank.
- That a photograph is sent with nothing but its picture, which files are refused as damaged, and that the old photograph then stays.
- Accounts, roles and invitations, including that an invitation can't be withdrawn once it's accepted.
- Screens that are out of date, catalogers who act at once, lost replies, crashes and restarts.
- What's left in a browser's history after a sign-out, and a test's code.
- Everything on the page, including the drawings, that no name reorders the words around it, and that a note being typed outlasts any change to its test, or a move of its pieces.

## On a shared computer
Once someone has signed out, Back and Forward show the next person neither their pair nor their reason, and the app puts no pair in an address or a title. A test's page goes by a code that only the server can read.

**The browser's history still shows which single fragments were opened,** as a record, a tray or the start of a request, and so which were opened one after the other. It also has whatever was typed in the catalog's search, and any addresses that an earlier release left there. To hide those, use a private window or clear the history.

## Damaged photographs
A photograph is refused as damaged, and the old one stays, if it's:
- cut short, or its parts don't fit together;
- a JPEG, PNG, WebP or GIF with no picture data at all;
- a PNG in which the checksum of any chunk fails, or the one inside its packed pixels or color profile. Packed captions are dropped without being unpacked.

JPEG, WebP and GIF have no checksums, so one whose picture data is there but wrong, or partly missing, is accepted. So is a PNG that was written wrongly, with true checksums. Look at a photograph once it's uploaded, and keep the original, since the app keeps no earlier ones.

Checking a 9 MB PNG takes about 0.2 seconds. One that's made to unpack to 10 GB takes 20.

## Large trays
A tray of thousands of tests is slow to open: 2,000 took 25 seconds. So is a bench with as many. The time goes on drawing the cards in the browser.

## Other limits
- Corrections are judged one at a time. So changing a side from "A, B" to "A", and then to "B, A", reorders A and B, though neither step counts as shifting A or stops a result for it.
- A blank name that an earlier release saved stays blank, and so does its credit.
- A photograph that an earlier release saved keeps whatever that release left in it, such as a thumbnail, until it's uploaded again.
- A scholar's limit on requests is for each account. The only defense against someone with many accounts is to close joining, in share/joining.stet.
- The first admin's name is always "Admin".

## Finding your way
- src/state.stet and its parts are the saved data, and src/rules.stet and src/invariants.stet have the rules for every change. src/promises.stet has the proofs about ruling out, restoring and a change's count of requests, and src/secrecy.stet those about secrets. Other claims are on the functions that they're about, with helpers in src/proofs/.
- Scholars call src/catalog, overview and asking. Catalogers also call cataloging, photos, deciding, moving, register and history, along with bench for the trays and a test's page, and benches for the pieces that are out.
- site/src/ has the screens, with the catalogers' in desk/, and drawing/ lays out and draws a group. share/ has the types that both sides use.

The drawings are diagrams of what joins what, and the wedges on them are decoration. The app is in English, though notes and descriptions may be in Arabic.

Of Stet's page parts, it uses the look, data_table, zoomable, uploads, icons, combobox, dialog, tabs and toasts. It leaves tree_view, since a group can have rings and so isn't a tree, and relative_time, since credit goes by the date. A scholar's requests, a fragment's moves, and the short lists of pieces and notes are lists and not tables, since each row is a few sentences.

## Putting it online
For a hosting service, run `stet release --verify --target x86_64-linux-gnu` and then `stet deploy docker`, which adds a Dockerfile and out/backup. Ship everything in out/, and give it these settings. `stet doc DEPLOY BACKUPS` has the rest.
- HOST=0.0.0.0 serves other machines, and PORT is 8080 by default. HOSTS lists the names that people call it by, separated by commas, such as notes.example.com or a router's nas.lan or nas.fritz.box. The server refuses any other, apart from an address or a local name such as localhost.
- STET_BEHIND_PROXY=https says that a proxy in front of it handles TLS. With no proxy, as on a local network, set it to `none`. Passwords and cookies then travel unencrypted.
- DATA is the folder that it saves in, which has to be on a disk that lasts. After the first start, set DATA_THERE=1, so that it won't start empty if that disk is missing. Back it up with `out/backup --from FOLDER --to NEW_FOLDER`, and never with cp. Do that before an upgrade too, since an earlier release won't start on data that this one has opened.
- ADMIN_EMAIL and ADMIN_PASSWORD add an admin. Use an address that's yours, since its mail can reset the password. If no admin can sign in, a new address adds another.
- SMTP is the mail relay's HOST:PORT, and SMTP_LOGIN is user:password@HOST if it needs a login. MAIL_FROM is the sender's address, and SITE_URL is where a mail's links lead.
