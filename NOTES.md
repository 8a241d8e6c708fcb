# Notes

## Open questions
- **Should two corrections that together reorder an edge stop a result?** "Moved" means what it does
  for corrections, which are judged one at a time. So making "A, B" into "A" and then "B, A" never
  moves A, and a result from a card that was open for A throughout is accepted.
- **What should a credit say for a name with nothing that shows, if it's already saved?** It's still
  blank, since nobody can change a name.

## Rules that must always hold

### Who may see and do what
| | Visitor | Scholar | Cataloger | Admin |
|-|-|-|-|-|
| Create an account, as a scholar | yes | | | |
| See the catalog, the groups and the results | | yes | yes | yes |
| Ask for a test, and see, change or withdraw their own requests | | yes | yes | yes |
| See other people's requests | | | yes | yes |
| See handling notes, and where a fragment is kept | | | yes | yes |
| Add or correct a fragment, or its photograph | | | yes | yes |
| Record a result, undo one, or save a handling note | | | yes | yes |
| See benches, and a piece's place, trips and moves | | | yes | yes |
| Take pieces out, or take over or put back from any bench | | | yes | yes |
| Invite or disable a scholar | | | yes | yes |
| Give out roles | | | | yes |

### Joins
- An edge joins at most one other edge, and never one of its own fragment.
- A join rules out every other open request for either of its edges.
- Undoing a join restores the requests that it ruled out, unless another join still rules them out.
- Only a test that somebody asked for gets a result.
- A group is just the fragments that a chain of standing joins leads to.
- No correction moves an edge while a test of it has a result.
- No result is accepted for an edge that has moved since its card appeared, even if it has been
  moved back.
- Every result and every undoing is in the desk's log, and the log is never rewritten.

### Requests and credit
- The same pair of edges, in either order, is one test.
- A join is credited to whoever asked for it first. A changed request goes last for the credit,
  though it keeps its date, and so its turn in the desk's lists.
- Whoever has asked for a test keeps a name to be credited by. So an invitation can only be
  withdrawn before it's accepted.
- Nobody jumps the line, asks in someone else's name, or withdraws someone else's request.
- Only the person who made a request can change its edges, and only while it has no result.
- A change of edges leaves its asker with as many requests as before, and one that's refused changes
  nothing.
- A change of edges alters no result, no handling note and no piece's place.
- A scholar who has 500 requests with no result can't add another.
- While a test has a result, nobody is added to its askers or taken off them.
- Nothing in a reply tells a scholar what anyone else is waiting on, even if they ask for the same
  pair. How long it takes may hint at that, as README.md says.
- Signing out leaves the next person at that browser no pending request to see. No address or title
  gives away both fragments of a test that has no result.

### The desk
- A group's tray has every waiting test that involves any of its fragments, and every waiting test
  is on a tray that the desk lists.
- Whatever is joined to a piece to fetch is itself a piece to fetch.
- Scholars never see handling notes, or where a fragment is kept.
- A note that's saved by itself changes no status, request or credit, and nothing that a scholar
  can see.
- No two fragments have the same museum number.
- A refused photograph leaves the old one in place.
- A fragment is never removed, and nor is an edge that a request names.

### Places and benches
- Each piece is in exactly one place: the store, where it starts, or one cataloger's bench.
- Joined pieces are always in the same place. So a move is of whole groups, and a join is refused
  unless both fragments are in one place, which may be the store.
- Only taking out, taking over and putting back change a place. Each brings pieces to the store or
  to the mover's own bench.
- A move is refused whole if its pieces, or their places, aren't as the mover's screen showed them.
- Every move is recorded, with from where, to where, by whom and when, and is never rewritten. A
  piece makes one trip each time it leaves the store.
- A move changes no status, request or credit, nothing in the desk's log, and nothing that a scholar
  can see.
- A bench shows every waiting test that involves a piece on it, and no other. A group says "Can go
  back" just when it has none.

## Other rules that a user would notice
- A pair is two edges. The same two fragments on other edges are another test.
- A request for an edge that's already taken is accepted and flagged as ruled out, so that a
  scholar who doubts a join has their place if it's undone.
- Every result is public, even an uncertain one, so that nobody asks for the same pieces to be
  handled again. Who asked is only made public with a join.
- If a first asker withdraws, the credit passes to the next, and asking again puts them last.
- A request with no result, even one that's ruled out, can be changed to other edges of the same two
  fragments. It keeps its reason and its date. For the old test it's a withdrawal, and that test's
  handling notes stay there. So changing back puts the asker last. A taken edge gets the same
  warning as when asking.
- A change is refused, with the reason, if they no longer have the request or it has a result, if
  the new test has a result or they've already asked for it, or if a new edge isn't in the catalog
  or is on another fragment. Choosing the edges that a request with no result has does nothing.
- A test's date, on trays, benches and the list of all requests, is that of its oldest request that
  still stands, which may not be the first in line. Its card lists the askers in line, and says so
  if one with an older date changed to these edges later.
- A cataloger may ask for a test, and record its result. They take their turn as anyone does, and
  the log says who recorded each result.
- The desk can't decline a request, but can leave it waiting. That includes a disabled scholar's
  requests, which keep their places in line.
- A scholar's limit of 500 counts ruled-out requests too, and catalogers have none. It's for each
  account, so the only defense against someone with many is to close joining, in
  share/joining.stet. It never stops a change, even for someone whom an undoing or a demotion has
  left with more than 500.
- Two people may have the same name, and a credit shows only the name. Nobody can change theirs,
  and the first admin's is "Admin".
- A name, or the reason for an undoing, with nothing that shows is refused as an empty one is. That's
  one of only spaces, control characters and marks that don't show.
- No name changes how the words around it read. It runs in the direction of its own letters, and is
  shown without any character that would override that.
- Museum numbers are compared, and searched for, without regard to case, spaces, marks that don't
  show, or the script of their digits. So "im55357" and "IM ٥٥٣٥٧" are "IM 55357". If an earlier
  release saved one number twice, neither record can be corrected without renumbering one.
- A search goes by its first 200 characters.
- A search of all requests or of the log isn't in the address. A tab keeps the latest of each for
  Back or a reload, until a sign-out.
- After a reload or Back, the form for asking has only the fragment and edge that it was opened on.
- A test's page keeps one address, which any cataloger can open. Its title names no fragment, and a
  tray's title names only the one in its address.
- An edge's label has one to three characters, and is kept in capitals, with no spaces or marks
  that don't show. A fragment has 1 to 24.
- An edge moves if it goes to another side, or changes order with a label that's on its side both
  before and after. While a test of it has a result of any kind, such a correction is refused
  whole, and the refusal names the edge and a test to undo. Any other label may be moved, even if a
  request names it, which then follows its label. That isn't logged.
- A result that's refused because an edge has moved names each such edge and its fragment. The note
  and the choice stay, and the card counts as appearing afresh, so the next press is accepted unless
  an edge moves again. Removing a card's label and adding it again counts as a move. No other
  correction stops a result.
- A result that's undone, of any kind, puts its test back among those waiting.
- An uncertain test leaves the trays, to spare its pieces. A cataloger may still give it a new
  result, and a join can rule it out.
- A join or a mismatch has to be undone before the test gets another result, and undoing takes a
  reason.
- A handling note can be saved by itself on any test of two cataloged edges, whatever its status,
  and even if nobody is asking for it. One with nothing that shows is refused. It's logged with its
  writer and the time, shows as a "Note" wherever that test's other notes do, and doesn't stop a
  colleague's result. It doesn't keep an edge from being moved or removed.
- A note that's being typed stays, whatever becomes of its test. On a tray or a bench, its card
  stays until the note is saved or discarded, or the cataloger reloads or leaves that screen.
- Two fragments of one group can still be tested, since a join may close a ring.
- A test between two groups is on both trays. The desk doesn't list a tray if another has all of
  its tests.
- The pieces to fetch, on a tray and on a test's own page, are the whole group of every fragment
  that its tests name, listed group by group. A tray always fetches its own group, and lists that
  first. Its handling notes, and its card's count of pieces and Fragile mark, go by all of them.
- Taking out a tray or a test brings its pieces to fetch, and leaves any that the cataloger already
  has. If a colleague has one, it's refused whole, and the refusal names a piece and who has it.
- Taking over and putting back are of one group, from any bench, even one whose owner is disabled or
  demoted. The desk lists every bench that has pieces, by its owner's name.
- A piece that has been moved and moved back since a screen showed it counts as having changed its
  place, so that a request that arrives late can't undo a newer move.
- Putting back a group that waiting tests involve says how many, and asks first. So it's refused if
  more are waiting than the screen showed, and the cataloger can press again.
- On a bench, a waiting test is "Ready to try" if both of its fragments are there, and "Needs more
  pieces" if one is. Both lists go by the oldest request that still stands. A missing group can only
  be taken out or over from one's own bench's page, since that's where it goes.
- If several of a bench's tests need one group of more than eight pieces, only the first lists their
  shelves and trips. Each still names them all, says where they are, and which are fragile.
- A piece that's taken over keeps the time that it left the store.
- A refused join says where each fragment is. No other result, and no note, undoing or correction,
  depends on places, and anyone at the desk may record a result for pieces on a colleague's bench.
- A list of pieces to fetch gives each one's trips, and who has it. A tray's card says if any of
  them is out, on anyone's bench.
- On a phone or on paper, a tray's or a bench's pieces and handling notes come before its tests.
- A fragment has one photograph, of up to 10 MB. Only its pixels, its colors and a JPEG's turn are
  kept, so its location, caption, copyright line and thumbnail go. README.md says what damage is
  refused. It's never sent under the cataloger's file name. One that an earlier release saved still
  has whatever that release left in it, such as a thumbnail, until it's uploaded again.
