# Notes

README.md says what a test, a group, a tray and a bench are, and gives the app's limits.

## Rules that must always hold

### Who may see and do what
| | Visitor | Scholar | Cataloger | Admin |
|-|-|-|-|-|
| Create an account, as a scholar | yes | | | |
| See the catalog, the groups and the results | | yes | yes | yes |
| Ask for a test, and see, change or withdraw their own requests | | yes | yes | yes |
| See other people's requests | | | yes | yes |
| See handling notes, and a fragment's shelf | | | yes | yes |
| Add or correct a fragment, or its photograph | | | yes | yes |
| Record a result, undo one, or save a handling note, wherever the pieces are | | | yes | yes |
| See benches, and a piece's place, trips and moves | | | yes | yes |
| Take pieces out, or take over or put back from any bench | | | yes | yes |
| Invite or disable a scholar | | | yes | yes |
| Give out roles | | | | yes |

- Nothing in a reply tells a scholar what anyone else is waiting on, even if they ask for the same
  test.
- **The browser's history** leaves the next person no pending request to see after a sign-out, since
  no address or title has both fragments of a test that has no result. So a test's page has one
  coded address, which any cataloger can open, and a title that names no fragment. A tray's title
  names only the fragment in its address. The latest search of All requests, and of the Log, is kept
  in the tab for Back or a reload, until a sign-out. The form for asking comes back with only the
  fragment and edge that it was opened on.

### The catalog
- No two fragments have the same museum number.
- A fragment is never removed, and nor is an edge that a request names.
- A refused photograph leaves the old one in place.
- **A shifted edge** never carries a result that was found before the shift. A correction shifts an
  edge if it puts it on another side, or changes its order with a label that's on its side both
  before and after. The app's messages call that "moved".
  - While a test of the edge has any result, the correction is refused whole, and the refusal names
    the edge and a test to undo. Otherwise it's accepted, unlogged, and requests follow the label.
  - A result is refused if its edge has been shifted since the card appeared, even if it was shifted
    back, or if its label was removed and added again. The refusal names each such edge and its
    fragment. The note and the choice stay, and the next press is accepted unless an edge shifts
    again.

### Joins and results
- An edge joins at most one other edge, and never one of its own fragment.
- A join rules out every other waiting or uncertain test of either of its edges. Undoing it restores
  them, unless another join still rules them out.
- Only a test that somebody asked for gets a result. While it has one, nobody is added to its askers
  or taken off them.
- A group is just the fragments that a chain of standing joins leads to.
- Every result and every undoing is in the desk's log, and the log is never rewritten.
- A note that's saved by itself changes no status, request or credit, and nothing that a scholar
  can see.

### Requests and credit
- The same pair of edges, in either order, is one test.
- A join is credited to whoever asked for it first. Nobody jumps the line, asks in someone else's
  name, or withdraws someone else's request.
- Whoever has asked for a test keeps a name to be credited by. So an invitation can only be
  withdrawn before it's accepted.
- A scholar who has 500 requests with no result, counting those that are ruled out, can't add
  another. Catalogers have no limit.
- **Changing a request's edges** is for its asker alone, while it has no result, and only to other
  edges of the same two fragments.
  - It withdraws the request from the old test, whose handling notes stay there, and puts it last
    for the new test's credit, even when changing back. The request keeps its reason and its date,
    and so its turn in the desk's lists.
  - It leaves the asker with as many requests as before, so their limit never stops it, even if an
    undoing or a demotion has left them over 500. It alters no result, note or place.
  - It's refused, with the reason, if they no longer have the request, if the new test has a result
    or they've already asked for it, or if a new edge isn't in the catalog. One that's refused, or
    is to the edges that the request already has, changes nothing.

### Trays and benches
- A group's tray has every waiting test that involves any of its fragments, and every waiting test
  is on a tray that the desk lists.
- **The pieces to fetch,** for a tray or a test, are the whole group of every fragment that it names,
  so whatever is joined to one is fetched too. A tray always fetches its own group. They're listed
  group by group, with a tray's own first, and each with its trips and who has it. A tray's handling
  notes go by all of them, and so do its count of pieces and its Fragile and "Pieces out" marks.
  Taking out brings all that the cataloger doesn't have yet. If a colleague has one, it's refused
  whole, and the refusal names a piece and who has it.
- A bench shows every waiting test that involves a piece on it, and no other. A group says "Can go
  back" just when it has none.

### Places and moves
- Each piece is in exactly one place: the store, where it starts, or one cataloger's bench.
- Joined pieces are always in the same place. So a move is of whole groups, and a join is refused,
  saying where each fragment is, unless both are in one place, which may be the store.
- Only taking out, taking over and putting back change a place. Each brings pieces to the store or
  to the mover's own bench.
- A move is refused whole if its pieces aren't those that the mover's screen showed, or if one has
  moved since, even if it has moved back.
- Every move is recorded, with from where, to where, by whom and when, and is never rewritten. A
  piece makes one trip each time it leaves the store.
- A move changes no status, request or credit, nothing in the desk's log, and nothing that a scholar
  can see.

## Other rules that a user would notice

### Typing
- **Blank text** has only spaces, control characters and marks that don't show. It's refused as a
  name, as the reason for an undoing, and as a note that's saved by itself.
- Museum numbers are compared, and searched for, without regard to case, spaces, marks that don't
  show, or the script of their digits. So "im55357" and "IM ٥٥٣٥٧" are "IM 55357". If an earlier
  release saved one number twice, neither record can be corrected without renumbering one.
- A search goes by its first 200 characters.
- An edge's label has one to three characters, and is kept in capitals, with no spaces or marks
  that don't show. A fragment has 1 to 24.
- Two people may have the same name, and a credit shows only the name. Nobody can change theirs,
  and the first admin's is "Admin".
- A name runs in the direction of its own letters, and never changes how the words around it read.

### Requests
- Asking for an edge that's taken, or changing to one, is accepted after a warning. The request is
  ruled out, so that a scholar who doubts a join has their turn if it's undone.
- If a first asker withdraws, the credit passes to the next, and asking again puts them last.
- A test's date, on trays, benches and All requests, is that of its oldest request that still
  stands, which may not be the first in line. Its card lists the askers in line, and says so if one
  with an older date changed to these edges later.
- A cataloger may ask for a test, taking their turn as anyone does, and record its result.
- The desk can't decline a request. Even a disabled scholar's requests keep their turns.

### Results and notes
- Every result is public, even an uncertain one, so that nobody asks for the same pieces to be
  handled again. Who asked is only made public with a join.
- An uncertain test leaves the trays, to spare its pieces, but may still be given a new result. A
  join or a mismatch has to be undone first.
- Undoing a result of any kind takes a reason, and puts its test back among those waiting.
- Two fragments of one group can still be tested, since a join may close a ring.
- A handling note can be saved by itself on any test of two cataloged edges, whatever its status,
  and even if nobody is asking for it. It's logged with its writer and the time, and shows as a
  "Note" wherever that test's other notes do. It stops no result and no correction.
- A note that's being typed stays, whatever becomes of its test. On a tray or a bench, its card
  stays until the note is saved or discarded, or the cataloger reloads or leaves that screen.

### Trays and benches
- A test between two groups is on both trays. The desk doesn't list a tray if another has all of
  its tests.
- The desk lists every bench that has pieces, by its owner's name, even if they're disabled or
  demoted. Taking over and putting back are of one group, and a piece that's taken over keeps the
  time that it left the store.
- Putting back a group that waiting tests involve says how many, and asks first. So it's refused if
  more are waiting than the screen showed, and the cataloger can press again.
- On a bench, a waiting test is "Ready to try" if both of its fragments are there, and "Needs more
  pieces" if one is. Both lists have the oldest first. A missing group can only be taken out or
  over from one's own bench's page, since that's where it goes.
- If several of a bench's tests need one group of more than eight pieces, only the first lists their
  shelves and trips. Each still names them all, says where they are, and which are fragile.
- On a phone or on paper, a tray's or a bench's pieces and handling notes come before its tests.

### Photographs
- A fragment has one photograph, of up to 10 MB. Only its pixels, its colors and a JPEG's turn are
  kept, so its location, caption, copyright line and thumbnail go. It's never sent under the
  cataloger's file name.
