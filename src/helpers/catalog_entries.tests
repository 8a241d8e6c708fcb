// Adding fragments to the catalog, and correcting them.
import calls { Edit }
import server/scenarios { TestClient }
import ../../share/entries { Entry, Labels }
import ../../share/fragments { Details, FragmentId, MuseumNumber }
import ../cataloging

// The edges are A, B, C and D, clockwise from the top.
pub fn plain_entry(number: Str) -> Entry {
  Entry {
    details: Details { number: MuseumNumber.of(number) else panic("not a museum number") },
    labels: Labels { top: "A", right: "B", bottom: "C", left: "D" },
  }
}

pub fn add_fragment(cataloger: TestClient, number: Str) -> FragmentId {
  cataloger.send(Server.cataloging.add(plain_entry(number)))
}

pub fn relabel(cataloger: TestClient, id: FragmentId, labels: Labels) -> Labels {
  saved = cataloger.send(Server.cataloging.entry(id))
  cataloger.send(Server.cataloging.update(id, Edit.of(saved, Entry { ..saved, labels }))).labels
}

const many_labels = "A B C D E F G H I J K L M N O P Q R S T U V W X"

// Adds two fragments with as many edges as they can have, and returns the 576 tests between them.
pub fn every_test_of_two(cataloger: TestClient) -> List<Text> {
  for number in ["IM 1", "IM 2"] {
    entry = Entry { ..plain_entry(number), labels: Labels { top: many_labels } }
    _ = cataloger.send(Server.cataloging.add(entry))
  }

  labels = many_labels.words().list()
  labels.flat_map(one => labels.map(other => Text("1{one}-2{other}")))
}
