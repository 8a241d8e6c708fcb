// Moving pieces as a fresh screen would, and reading back where they are.
import server/scenarios { TestClient }
import ../../share/fragments { FragmentId }
import ../../share/places { Errand, NamedPlace, SeenPiece }
import ../fetching { Fetch }
import ../history
import ../moving
import ../test_page
import ../trays

fn listed_for(cataloger: TestClient, errand: Errand) -> List<Fetch> {
  match errand {
    :tray(id) => cataloger.send(Server.trays.get(id)).to_fetch
    :test(pair) => cataloger.send(Server.test_page.by_edges(pair.first, pair.second)).to_fetch
    :group(id) => {
      tray = cataloger.send(Server.trays.get(id))
      tray.to_fetch.filter(it => tray.group.has(it.id))
    }
  }
}

// What a fresh screen would show.
pub fn seen_for(cataloger: TestClient, errand: Errand) -> List<SeenPiece> {
  listed_for(cataloger, errand).map(it => SeenPiece { id: it.id, move_count: it.place.move_count })
}

pub fn take_out_now(cataloger: TestClient, errand: Errand) {
  cataloger.send(Server.moving.take_out(errand, seen_for(cataloger, errand)))
}

pub fn take_over_now(cataloger: TestClient, id: FragmentId) {
  cataloger.send(Server.moving.take_over(id, seen_for(cataloger, :group(id))))
}

pub fn put_back_now(cataloger: TestClient, id: FragmentId) {
  waiting_count = cataloger.send(Server.trays.get(id)).tests.size
  cataloger.send(Server.moving.put_back(id, seen_for(cataloger, :group(id)), waiting_count))
}

fn places_of_eight(cataloger: TestClient) -> List<NamedPlace> {
  List.filled_by(8, i => cataloger.send(Server.history.file(i + 1)).place)
}

// For IM 1 to IM 8, the initial of whoever has it, or a dash for the store.
pub fn holders(cataloger: TestClient) -> Text {
  places_of_eight(cataloger).map(it => Text(it.bench?.name.first_chars(1) else "-")).join("")
}

// A digit for each of IM 1 to IM 8.
pub fn trips(cataloger: TestClient) -> Text {
  places_of_eight(cataloger).map(it => "{it.trips}").join("")
}

pub fn move_counts(cataloger: TestClient) -> Text {
  List.filled_by(8, i => "{cataloger.send(Server.history.file(i + 1)).moves.size}").join("")
}
