# Reviews

## 2027-01-09, of c7419c4

I read the server and the screens, ran scenes, and used the built server by HTTP and in Chromium. I tried:
- changing edges while offline, with lost replies, from a second tab, and in 150 races between two changes and a result, and then a restart;
- typing a note through a slow save, an outage, a reload, Back and a change of its request;
- a stranger's and a scholar's calls to the desk, a cataloger who is demoted with a tab open, two catalogers editing one fragment, and what a scholar's open tab hears of another's request;
- odd labels, Arabic and invisible text, extreme page numbers, damaged photographs, and trays of up to 8,000 tests.

I found nothing wrong with joins, credit, changes of edges, places or the secrecy of requests.

### Bugs, worst first
1. **A damaged photograph is accepted, and destroys the good one.**
   - Input: add src/test_pictures/clay.png to a fragment. Flip the lowest bit of byte 19 (from 0) in a copy, so that its checksum fails, and choose that with "Replace the photograph".
   - Right: it's refused, and the old one stays. NOTES.md says that "a damaged file is refused".
   - Seen: it's saved with no message, and everyone gets a broken image. Nothing in the app brings the old one back, and a replaced photograph's file goes from the data folder. Also accepted: an 800×600 PNG with one byte of its pixel data flipped (it shows blank), a JPEG with most of its middle missing, and the four bytes `FF D8 FF D9`, which have no picture at all.
2. **A name can be invisible, or turn the app's own words backward for everyone.**
   - Input: join as a scholar named U+200F (a right-to-left mark) alone, or U+202E and then "Bo". Ask for a test, and have it recorded as a join.
   - Right: the first is refused, as a museum number with nothing that shows is, since NOTES.md says that every asker has "a name to be credited by". The second alters nothing outside the name.
   - Seen: the first screen says "Credited to , Jan 9, 2027" and "Credited to 7202 ,9 naJ ,oB". Before any result, the cataloger's card has no name for the first, and "MA 62:2 ,7202 ,9 naJ ,deksa osla oB" for the second. Neither name can be corrected afterward. U+200F alone also passes as the reason for an undoing, which is then logged with none that shows.
3. **A JPEG's JFIF thumbnail is sent to scholars.** Few cameras write one, and I made this one by hand.
   - Input: replace the first 20 bytes of src/test_pictures/clay.jpeg with `ffd8ffe0001c4a46494600010100000100010202` and the 12 bytes `SHELF CAB 12`, which are a 2×2 thumbnail. Upload it, and get /photos/1 as a scholar.
   - Right: those bytes are gone. NOTES.md says that only the pixels, the colors and the turn are kept, and the page that "Scholars get the picture alone". A thumbnail may show a shelf label that has been cropped out.
   - Seen: the scholar gets the file unchanged.

### For the owner to decide
I saw each of these. The first four are gaps that README.md or NOTES.md names.
- **Should a correction be able to change what a waiting request means?** Ann asks for 1A–2C, and a cataloger swaps IM 1's labels A and C. Her list is just as it was, and nothing is logged. A mismatch is then accepted from a card that was opened before the swap, so the published result may be for an edge that wasn't tried.
- **Should the desk be able to clear a disabled scholar's requests?** One stays on its tray, keeps a mistaken label from being removed, and takes the credit from a later asker.
- **Should a credit tell namesakes apart?** A second account joined as "Ann", and its credit reads just as the first Ann's would.
- **Is the timing hint acceptable?** Withdrawing a pair that one never asked for took about 0.015 ms longer if someone else had, over 3,000 calls for each pair on the server's own machine. It needs no request, so the desk sees nothing. Changing edges showed no difference in 1,500 tries for each pair.
- **How large may a tray get?** The server answers for 4,000 tests in 60 ms, but Chromium takes 1 to 2 s to open 500, 15 to 40 s for 2,000 (four scholars at their limit), and 3 minutes for 8,000. A bench of 2,000 took 40 s. test/large_collection.py times only the server.
- **Should a test's own page show the notes on its pieces?** With "IM 6 edge A is flaking" saved on 5A–6A, the page for 6B–7A is sent no note, though IM 6 can be taken out there. A tray has such notes.
- **Are Arabic letters expected in numbers and labels?** A group of "م ع 55357", "م ع 100" and two others is headed with its "2" at the far end from "more". The labels "أ، ب، ج" run from the right in the form, which says to list them from the left, and are drawn from the left.

## 2027-01-09, a second review, of eb31159

The code is as it was at c7419c4, so the three bugs above are still open. I used the built server by HTTP and in Chromium, and looked where that review didn't. I tried:
- two people taking turns at one browser, with Back, a reload, other tabs, and a session that ends while a note is being typed;
- invitations that are repeated or disabled, two admins demoting each other 200 times, and restarts with another ADMIN_EMAIL;
- upgrading the data of 8341dd7 and of 805e394 under an open tab, and killing the server during 1,300 saves;
- 87 pictures (progressive, CMYK, interlaced, each of a JPEG's turns and others), comparing their pixels before and after, and leaving a page during a slow upload;
- double clicks on moves and roles, picking a fragment over a slow network, a tray's print layout, and an Arabic browser at a phone's width;
- the drawing of a known 3×3 tablet whose pieces were cataloged at different turns, labels such as `A&B`, `%41` and `𒀀` from asking to the test's page, and searching 30,000 fragments (0.1 s, or 1.2 s for the worst search that I could make).

I couldn't try backups, since `stet deploy docker` needs a tool that this machine doesn't have.

### Bugs
1. **On a shared computer, the next scholar can see a pending request, though its asker has signed out.**
   - Input: catalog IM 7 and IM 8. Ann presses "Ask for a test", picks IM 7 edge A and IM 8 edge C, sends the request, and signs out. In the same tab, Bo presses Back and signs in, or signs in and then presses Back.
   - Right: Bo learns nothing of it. SPEC.md says that "scholars can't see each other's pending proposals", and the form that "Only the catalogers see your request". Ann did all that the app offers to keep it so.
   - Seen: Bo gets the form with both of Ann's fragments and edges chosen, and drawn together. The address, `/ask?one=7&one_edge=A&other=8&other_edge=C`, shows even before he signs in. Her reason isn't shown, and she keeps her place in line. Likewise, after a cataloger opens a waiting test's page, goes on to Catalog and signs out, Back shows Bo both edges in the address of the page that he's refused.

### For the owner to decide
I saw each of these. The first two are gaps that NOTES.md's rules leave.
- **Should two corrections be able to do what one is refused?** A fragment has "A, B" on top, B is joined, and nobody has asked about A. Correcting that to "B, A" is refused, since "Edge B has been tried". Correcting it to "B" and then to "B, A" is accepted, so the standing join is now at the other end of that side. A joined fragment can also be renumbered, and the log's old lines then show the new number. Neither is logged.
- **Should a PNG keep its turn, as a JPEG does?** One with an `eXIf` orientation of 6 is upright in Chromium, and lies on its side once it's uploaded, with no warning. Scholars choose an edge by its side, as "top" or "left".
- **Should an upload replace a photograph that its sender never saw?** Zainab presses "Add a photograph" on a slow line, and a colleague adds one before hers arrives. Hers then replaces it, and neither is told. Removing a photograph does check for that.
- **Should "A join will rule out 1 other request" count people's requests?** It counts tests, so it said 1 when Ann and Bo had each asked for the rival pair.
