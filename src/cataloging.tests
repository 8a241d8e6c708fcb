import random
import test_tabs { css }
import server/scenarios { TestClient }
import ../share/entries { Labels }
import ../share/fragments { Details, MuseumNumber, Place }
import ../share/results { Verdict }
import ./account { joined, signed_in }
import ./asking { ask }
import ./deciding { decide, make_join, take_back }
import ./history { write_note }
import ./main { play }
import ./people { invited }

// The edges are A, B, C and D, clockwise from the top.
pub fn plain_entry(number: Str) -> Entry {
  Entry {
    details: Details { number: MuseumNumber.of(number) else panic("not a museum number") },
    labels: Labels { top: "A", right: "B", bottom: "C", left: "D" },
  }
}

pub fn add_fragment(cataloger: TestClient, number: Str) -> FragmentId {
  cataloger.send(Server.cataloging.add(plain_entry(number)))
}

// Adds IM 1, IM 2 and so on, whose ids are their numbers, and returns a cataloger called Zainab.
pub fn open_desk(fragment_count: Int) -> TestClient {
  (zainab, _) = invited("zainab", :cataloger)
  for number in 1..=fragment_count { _ = add_fragment(zainab, "IM {number}") }
  zainab
}

// The same, but IM 1 is kept in Drawer 1 and so on, and only IM 5 is fragile.
pub fn open_shelved_desk(fragment_count: Int) -> TestClient {
  zainab = open_desk(0)
  for number in 1..=fragment_count {
    var entry = plain_entry("IM {number}")
    entry.shelf = Place.of("Drawer {number}") else panic("too long")
    entry.details.is_fragile = number == 5
    _ = zainab.send(Server.cataloging.add(entry))
  }

  zainab
}

test "a museum number is taken however it's typed" with scenarios {
  play(() => {
    admin = signed_in("admin")
    _ = add_fragment(admin, "IM 55357")
    for number in ["IM 55357", "im55357", " IM  55 357"] {
      expect add_fragment(admin, number) fails e
        and e.message == "IM 55357 is already in the catalog."
    }

    expect add_fragment(admin, "IM 55357a") == 2
  })
}

test "a scholar can't add a fragment" with scenarios {
  play(() => {
    expect add_fragment(joined("ann"), "IM 1") fails e and e.kind is :forbidden
  })
}

pub fn relabel(cataloger: TestClient, id: FragmentId, labels: Labels) -> Labels {
  saved = cataloger.send(Server.cataloging.entry(id))
  cataloger.send(Server.cataloging.update(id, Edit.of(saved, Entry { ..saved, labels }))).labels
}

test "an edge may be moved or removed, but one that a request names keeps its label"
    with scenarios {
  play(() => {
    zainab = open_desk(2)
    ask(joined("ann"), "1C-2A")
    expect relabel(zainab, 1, Labels { left: "c e" }) == Labels { left: "C, E" }
    expect relabel(zainab, 2, Labels { top: "B" }) fails e
      and e.message == "A request names edge A, so it has to keep that label."
  })
}

test "a correction can't take another's number, or overwrite a newer one" with scenarios {
  play(() => {
    zainab = open_desk(2)
    saved = zainab.send(Server.cataloging.entry(1))
    expect zainab.send(Server.cataloging.update(1, Edit.of(saved, plain_entry("im 2")))) fails e
      and e.message == "IM 2 is already in the catalog."

    _ = relabel(signed_in("admin"), 1, Labels { top: "X" })
    moved = Entry { ..saved, shelf: "Drawer 9" }
    expect zainab.send(Server.cataloging.update(1, Edit.of(saved, moved))) fails e
      and e.code == "changed_elsewhere"
  })
}

test "a cataloger adds a fragment, is told of a mistake, and corrects it later"
    with scenarios, test_tabs {
  play(() => {
    zainab = open_desk(1)
    tab = zainab.open_tab("/fragments")
    tab.click("Add a fragment")
    tab.type("Museum number", "im 1")
    tab.type("Period", "kassite")
    tab.type("Top", "a, b")
    expect tab.texts(css(".edge-tag")) == ["A", "B"]
    tab.type("Left", "b")
    tab.click("Save")
    expect tab.is_visible("IM 1 is already in the catalog.")
    tab.type("Museum number", "IM 2")
    tab.click("Save")
    expect tab.is_visible("Two edges have the label B.")
    tab.type("Left", "c")
    tab.click("Save")
    expect tab.address() == "/fragments/2" and tab.texts(css(".edge-label")) == ["A", "B", "C"]

    tab.click("Edit")
    expect tab.value("Top") == "A, B"
    tab.type("Findspot", "Dur-Kurigalzu")
    tab.click("Save")
    expect tab.is_visible("Kassite · Unidentified · Dur-Kurigalzu")
  })
}

test "a scholar isn't offered the catalog's forms, and can't open them" with scenarios, test_tabs {
  play(() => {
    (_, tab) = (open_desk(1), joined("ann").open_tab("/fragments"))
    expect not tab.is_visible("Add a fragment")
    for address in ["/fragments/new", "/fragments/1/edit"] {
      tab.visit(address)
      expect tab.count(css("form")) == 0
    }
  })
}

// A number that's pasted from a paper, or typed beside Arabic, has characters that don't show.
test "a museum number is taken whatever its spaces, marks and digits" with scenarios {
  number = each("IM\u{a0}55357", "IM\t55357", "\u{200f}IM 55357", "IM ٥٥٣٥٧")
  play(() => {
    admin = signed_in("admin")
    _ = add_fragment(admin, "IM 55357")
    expect add_fragment(admin, number) fails e
      and e.message == "IM 55357 is already in the catalog."
  })
}

test "a museum number has to have something that shows" with scenarios {
  play(() => {
    expect add_fragment(signed_in("admin"), "\u{200f}") fails e and e.field == "details.number"
  })
}

test "an edge's label has no spaces or marks that don't show" with scenarios {
  play(() => {
    zainab = open_desk(1)
    expect relabel(zainab, 1, Labels { top: "A\u{a0}B,\u{200f} C" }) == Labels { top: "A, B, C" }
    expect relabel(zainab, 1, Labels { top: "A", left: "A\u{200f}" }) fails e
      and e.message == "Two edges have the label A."
  })
}

// ## Moving an edge that has been tried

test "a joined edge can't be moved until its join is undone" with scenarios, test_tabs {
  play(() => {
    zainab = open_desk(2)
    make_join(zainab, joined("ann"), "1B-2D")
    tab = zainab.open_tab("/fragments/1/edit")
    tab.type("Top", "B")
    tab.type("Right", "A")
    tab.type("Description", "Relabeled")
    tab.click("Save")
    expect zainab.send(Server.cataloging.entry(1)) == plain_entry("IM 1")
    expect tab.is_visible(refusal("B", "IM 1 edge B with IM 2 edge D"))

    take_back(zainab, "1B-2D")
    tab.click("Save")
    saved = zainab.send(Server.cataloging.entry(1))
    expect saved.labels == Labels { top: "B", right: "A", bottom: "C", left: "D" }
    expect saved.details.description == "Relabeled"
  })
}

test "a tried edge keeps its order on its side, and other labels come and go" with scenarios {
  play(() => {
    zainab = open_desk(9)
    _ = relabel(zainab, 9, Labels { top: "A, B" })
    ask(joined("ann"), "9A-8C")
    decide(zainab, "9A-8C", :uncertain)
    expect relabel(zainab, 9, Labels { top: "B, A" }) fails e
      and e.message == refusal("A", "IM 8 edge C with IM 9 edge A")
    for labels in [Labels { top: "E, A, B" }, Labels { top: "E, A", left: "B" }] {
      expect relabel(zainab, 9, labels) == labels
    }
  })
}

// The labels on the top, the right, the bottom and the left, a letter each.
pub type Sides = List<Text>

// Takes a label off, and usually puts it back anywhere. Requests name A, B and C, so those stay.
pub fn shuffle_one(edit sides: Sides, edit rng: random.Rng) {
  label = ["A", "B", "C", "D", "E"][rng.below(5)]
  for edit side in sides { side = side.replace(label, "") }
  if label is "D" | "E" and rng.below(3) == 0 { return }
  edit side = sides[[0, 0, 0, 1, 2, 3][rng.below(6)]]
  at = rng.below(side.size + 1)
  side = "{side[..at]}{label}{side[at..]}"
}

// A plain model. Of the labels that stay on its side, it does, and has the same ones before it.
pub fn stays_put(label: Char, before: Sides, after: Sides) -> Bool {
  var is_same = false
  for i, side in before {
    was = side.chars.list().filter(it => after[i].contains("{it}"))
    now = after[i].chars.list().filter(it => side.contains("{it}"))
    if was.find(label) is some(from) and now.find(label) is some(to) {
      is_same = was[..from].sorted() == now[..to].sorted()
    }
  }

  is_same
}

pub fn labels_of(sides: Sides) -> Labels {
  typed = sides.map(side => side.chars.list().map(it => "{it}").join(", "))
  Labels { top: typed[0], right: typed[1], bottom: typed[2], left: typed[3] }
}

test "a correction is refused just when it moves an edge that has a result" with scenarios {
  set_time_limit(5m)
  verdict = each(Verdict.all)
  play(() => {
    (zainab, ann) = (open_desk(4), joined("ann"))
    for test in ["1A-2A", "2B-3A", "2C-3C", "2C-4C"] { ask(ann, test) }

    // Edge A has the verdict, and B an uncertain test that's since been ruled out. C has no result.
    decide(zainab, "1A-2A", verdict)
    decide(zainab, "2B-3A", :uncertain)
    make_join(zainab, ann, "3A-4A")
    decide(zainab, "2C-3C", :join)
    take_back(zainab, "2C-3C")
    write_note(zainab, "2C-4C", "Dusty")

    var sides: Sides = ["A", "B", "C", "D"]
    var rng = random.new(Int(verdict)), accepted = 0
    for _ in 0..300 {
      var next = copy sides
      for _ in 0..=rng.below(3) { shuffle_one(edit next, edit rng) }
      (a_stays, b_stays) = (stays_put('A', sides, next), stays_put('B', sides, next))
      if a_stays and b_stays {
        _ = relabel(zainab, 2, labels_of(next))
        (sides, accepted) = (next, accepted + 1)
      } else {
        expect relabel(zainab, 2, labels_of(next)) fails e
          and e.message
            == if a_stays {
              refusal("B", "IM 2 edge B with IM 3 edge A")
            } else {
              refusal("A", "IM 1 edge A with IM 2 edge A")
            }
      }

      expect zainab.send(Server.cataloging.entry(2)).labels == labels_of(sides)
    }

    expect 50 < accepted < 250
  })
}

fn refusal(label: Str, test: Str) -> Text {
  "Edge {label} has been tried, so it can't be moved. First undo the result of {test}."
}
