// What a cataloger does with a test, and sees of it.
import calls { Seen }
import server/scenarios { TestClient }
import ../../share/fragments { FragmentId, Remarks }
import ../../share/results { EdgeRevisions, Verdict }
import ../deciding { Standing }
import ../history
import ../test_page { OpenTest }
import ../trays
import ./requests { ask }
import ./shorthand { edges_of, pair_of, short }

pub fn open_test(cataloger: TestClient, test: Str) -> OpenTest {
  (one, other) = edges_of(test)
  cataloger.send(Server.test_page.by_edges(one, other))
}

pub fn on_tray(cataloger: TestClient, fragment: FragmentId) -> List<Text> {
  cataloger.send(Server.trays.get(fragment)).tests.map(it => short(it.card.test.title()))
}

pub fn seen_now(cataloger: TestClient, test: Str) -> Seen<Standing> {
  Seen.of(open_test(cataloger, test).card.standing)
}

pub const never_shifted = EdgeRevisions { first: 0, second: 0 }

// Decides on a test as the cataloger would see it now.
pub fn decide(cataloger: TestClient, test: Str, verdict: Verdict, note: Remarks = "") {
  card = open_test(cataloger, test).card
  cataloger.send(Server.deciding.record(Seen.of(card.standing), card.edge_revisions, verdict, note))
}

pub fn make_join(cataloger: TestClient, asker: TestClient, test: Str) {
  ask(asker, test)
  decide(cataloger, test, :join)
}

pub fn take_back(cataloger: TestClient, test: Str) {
  cataloger.send(Server.deciding.undo(seen_now(cataloger, test), "The lines don't run on."))
}

pub fn write_note(cataloger: TestClient, test: Str, note: Remarks) {
  cataloger.send(Server.history.add_note(pair_of(test), note))
}
