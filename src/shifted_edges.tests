// Corrections that shift an edge, after it has been tried or while its card is open.
import calls { Edit }
import random
import test_tabs { BrowserTab, css }
import server/scenarios { TestClient }
import ../share/entries { Entry, Labels }
import ../share/results { Verdict }
import ./cataloging
import ./deciding
import ./history
import ./main { play }
import ./helpers/accounts { invited, joined }
import ./helpers/catalog_entries { add_fragment, plain_entry, relabel }
import ./helpers/decisions { decide, make_join, never_shifted, seen_now, take_back, write_note }
import ./helpers/desks { Desk, empty_desk, open_desk }
import ./helpers/pages { Screen }
import ./helpers/races { race }
import ./helpers/requests { ask, request_for, withdraw_from }

// The labels on the top, the right, the bottom and the left, a letter each.
type Sides = List<Text>

// Takes a label off, and usually puts it back anywhere. Requests name A, B and C, so those stay.
fn shuffle_one(edit sides: Sides, edit rng: random.Rng) {
  label = ["A", "B", "C", "D", "E"][rng.below(5)]
  for edit side in sides { side = side.replace(label, "") }
  if label is "D" | "E" and rng.below(3) == 0 { return }
  edit side = sides[[0, 0, 0, 1, 2, 3][rng.below(6)]]
  at = rng.below(side.size + 1)
  side = "{side[..at]}{label}{side[at..]}"
}

// A plain model. Of the labels that stay on its side, it does, and has the same ones before it.
fn stays_put(label: Char, before: Sides, after: Sides) -> Bool {
  var is_same = false
  for i, side in before {
    was = side.chars.list().filter(it => after[i].contains("{it}"))
    now = after[i].chars.list().filter(it => side.contains("{it}"))
    if was.find(label) is some(from) and now.find(label) is some(to) {
      is_same = was[..from].sorted() == now[..to].sorted()
    }
  }

  is_same
}

fn labels_of(sides: Sides) -> Labels {
  typed = sides.map(side => side.chars.list().map(it => "{it}").join(", "))
  Labels { top: typed[0], right: typed[1], bottom: typed[2], left: typed[3] }
}

// ## Shifting an edge that has been tried

test "a joined edge can't be shifted until its join is undone" with scenarios, test_tabs {
  play(() => {
    zainab = open_desk(2)
    make_join(zainab, joined("ann"), "1B-2D")
    tab = zainab.open_tab("/fragments/1/edit")
    tab.type("Top", "B")
    tab.type("Right", "A")
    tab.type("Description", "Relabeled")
    tab.click("Save")
    expect zainab.send(Server.cataloging.entry(1)) == plain_entry("IM 1")
    expect tab.is_visible(correction_refusal("B", "IM 1 edge B with IM 2 edge D"))

    take_back(zainab, "1B-2D")
    tab.click("Save")
    saved = zainab.send(Server.cataloging.entry(1))
    expect saved.labels == Labels { top: "B", right: "A", bottom: "C", left: "D" }
    expect saved.details.description == "Relabeled"
  })
}

test "a tried edge keeps its order on its side, and other labels come and go" with scenarios {
  play(() => {
    zainab = open_desk(9)
    _ = relabel(zainab, 9, Labels { top: "A, B" })
    ask(joined("ann"), "9A-8C")
    decide(zainab, "9A-8C", :uncertain)
    expect relabel(zainab, 9, Labels { top: "B, A" }) fails e
      and e.message == correction_refusal("A", "IM 8 edge C with IM 9 edge A")
    for labels in [Labels { top: "E, A, B" }, Labels { top: "E, A", left: "B" }] {
      expect relabel(zainab, 9, labels) == labels
    }
  })
}

test "a correction is refused just when it shifts an edge that has a result" with scenarios {
  set_time_limit(5m)
  verdict = each(Verdict.all)
  play(() => {
    (zainab, ann) = (open_desk(4), joined("ann"))
    for test in ["1A-2A", "2B-3A", "2C-3C", "2C-4C"] { ask(ann, test) }

    // Edge A has the verdict, and B an uncertain test that's since been ruled out. C has no result.
    decide(zainab, "1A-2A", verdict)
    decide(zainab, "2B-3A", :uncertain)
    make_join(zainab, ann, "3A-4A")
    decide(zainab, "2C-3C", :join)
    take_back(zainab, "2C-3C")
    write_note(zainab, "2C-4C", "Dusty")

    var sides: Sides = ["A", "B", "C", "D"]
    var rng = random.new(Int(verdict)), accepted = 0
    for _ in 0..300 {
      var next = copy sides
      for _ in 0..=rng.below(3) { shuffle_one(edit next, edit rng) }
      (a_stays, b_stays) = (stays_put('A', sides, next), stays_put('B', sides, next))
      if a_stays and b_stays {
        _ = relabel(zainab, 2, labels_of(next))
        (sides, accepted) = (next, accepted + 1)
      } else {
        expect relabel(zainab, 2, labels_of(next)) fails e
          and e.message
            == if a_stays {
              correction_refusal("B", "IM 2 edge B with IM 3 edge A")
            } else {
              correction_refusal("A", "IM 1 edge A with IM 2 edge A")
            }
      }

      expect zainab.send(Server.cataloging.entry(2)).labels == labels_of(sides)
    }

    expect 50 < accepted < 250
  })
}

fn correction_refusal(label: Str, test: Str) -> Text {
  "Edge {label} has been tried, so it can't be moved. First undo the result of {test}."
}

// ## Shifting an edge while its card is open

// The page drops a press that comes just after another, or just after the button has jumped.
fn press_record(tab: BrowserTab) {
  test_tabs.wait(3s)
  tab.click("Record result")
}

fn logged_notes(cataloger: TestClient) -> List<Text> {
  cataloger.send(Server.history.file(1)).lines.map(line => copy line.note)
}

const as_cataloged = Labels { top: "A", right: "B", bottom: "C", left: "D" }
const upside_down = Labels { ..as_cataloged, top: "C", bottom: "A" }

test "a result is refused once if its edge has shifted, even if it has been shifted back"
    with scenarios, test_tabs {
  set_time_limit(5m)
  screen = each(Screen.tray(1), :bench(1), :test_page("1A-2C"))
  (verdict, is_shifted_back) = (each(Verdict.all), each(false, true))
  play(() => {
    Desk { zainab, omar, ann } = empty_desk()
    ask(ann, "1A-2C")
    tab = screen.open_for(zainab)
    tab.click(verdict.title)
    tab.type(css("textarea"), "tight fit")
    expect relabel(omar, 1, upside_down) == upside_down
    if is_shifted_back { _ = relabel(omar, 1, as_cataloged) }

    press_record(tab)
    expect request_for(ann, "1A-2C").status is :waiting and logged_notes(zainab).is_empty()
    expect tab.has_text(css(".test form"), "IM 1 edge A has been moved")
    expect tab.value(css("textarea")) == "tight fit"

    tab.click("Mismatch")
    press_record(tab)
    expect request_for(ann, "1A-2C").status is :mismatch and logged_notes(zainab) == ["tight fit"]
  })
}

test "other corrections don't stop a result, but a change of order on its side does"
    with scenarios, test_tabs {
  play(() => {
    Desk { zainab, omar, ann } = empty_desk()
    ask(ann, "1A-2C")
    tab = zainab.open_tab("/desk/trays/1")
    tab.click("Join")
    saved = omar.send(Server.cataloging.entry(1))
    var corrected = copy saved
    corrected.details.description = "A corner"
    corrected.labels = Labels { top: "A, E", right: "D", bottom: "C", left: "B" }
    _ = omar.send(Server.cataloging.update(1, Edit.of(saved, corrected)))
    press_record(tab)
    expect request_for(ann, "1A-2C").status is :joined

    bo = joined("bo")
    _ = relabel(omar, add_fragment(omar, "IM 9"), Labels { top: "A, B" })
    ask(bo, "9A-8C")
    tab.visit("/desk/trays/9")
    tab.click("Join")
    _ = relabel(omar, 9, Labels { top: "B, A" })
    press_record(tab)
    expect request_for(bo, "9A-8C").status is :waiting
    expect tab.has_text(css(".test form"), "IM 9 edge A has been moved")
  })
}

// README.md gives this as a limit.
test "two corrections that only reorder an edge together don't stop a result"
    with scenarios, test_tabs {
  play(() => {
    (zainab, ann, (omar, _)) = (open_desk(2), joined("ann"), invited("omar", :cataloger))
    labels = Labels { ..as_cataloged, top: "A, E" }
    _ = relabel(omar, 1, labels)
    ask(ann, "1A-2C")
    tab = zainab.open_tab("/desk/trays/1")
    tab.click("Join")
    for top in ["A", "E, A"] { expect relabel(omar, 1, Labels { ..labels, top }).top == top }
    press_record(tab)
    expect request_for(ann, "1A-2C").status is :joined
  })
}

// One card stays open throughout, and sometimes the corrections overtake its result on the way.
test "a result is refused just when a correction has shifted its edge, and the refusal says which"
    with scenarios, test_tabs {
  set_time_limit(5m)
  seed = each(0, 1)
  play(() => {
    Desk { zainab, omar, ann } = empty_desk()
    ask(ann, "1A-2C")
    tab = zainab.open_tab("/desk/trays/1")
    tab.click("See them together")
    var sides: List<Sides> = [["A", "B", "C", "D"], ["A", "B", "C", "D"]]
    var rng = random.new(seed), outcomes = Set<List<Bool>>()
    for _ in 0..30 {
      test_tabs.wait(3s)
      tab.click(Verdict.all[rng.below(3)].title)
      is_on_its_way = rng.below(2) == 0
      if is_on_its_way {
        tab.set_network(:late_request(2s))
        press_record(tab)
      }

      var shifted: List<Bool> = [false, false]
      for _ in 0..rng.below(8) {
        at = rng.below(2)
        before = copy sides[at]
        shuffle_one(edit sides[at], edit rng)
        _ = relabel(omar, at + 1, labels_of(sides[at]))
        if not stays_put(if at == 0 { 'A' } else { 'C' }, before, sides[at]) { shifted[at] = true }
      }

      tab.set_network(:ok)
      if is_on_its_way { test_tabs.wait(10s) } else { press_record(tab) }
      if refusal_for(shifted[0], shifted[1]) is some(refusal) {
        expect request_for(ann, "1A-2C").status is :waiting
        expect tab.has_text(css(".test form"), "because {refusal} been moved")
        press_record(tab)
      }

      expect request_for(ann, "1A-2C").tried_at is not none
      test_tabs.wait(3s)
      tab.type("Why is it being undone?", "To try again")
      tab.click("Undo this result")
      outcomes.add(shifted)
    }

    expect outcomes.size == 4
  })
}

table refusal_for(has_first_shifted: Bool, has_second_shifted: Bool) -> Str? {
  false | false => none
  true  | false => "IM 1 edge A has"
  false | true  => "IM 2 edge C has"
  true  | true  => "IM 1 edge A and IM 2 edge C have"
}

test "a result is refused if its label was removed, and then added on another side" with scenarios {
  play(() => {
    Desk { zainab, omar, ann } = empty_desk()
    ask(ann, "1A-2C")
    joining = Server.deciding.record(seen_now(zainab, "1A-2C"), never_shifted, :join, "")
    withdraw_from(ann, "1A-2C")
    for labels in [Labels { right: "B" }, upside_down] { _ = relabel(omar, 1, labels) }
    ask(ann, "1A-2C")
    scenarios.kill()
    scenarios.start([])
    expect zainab.send(joining) fails e and e.message.contains("IM 1 edge A has been moved")
  })
}

test "of a join and a correction that shifts its edge, sent at once, exactly one is saved"
    with scenarios {
  play(() => {
    Desk { zainab, omar, ann } = empty_desk()
    ask(ann, "1A-2C")
    joining = Server.deciding.record(seen_now(zainab, "1A-2C"), never_shifted, :join, "")
    entry = omar.send(Server.cataloging.entry(1))
    swapping = Server.cataloging.update(1, Edit.of(entry, Entry { ..entry, labels: upside_down }))
    race([zainab.new_call(joining), omar.new_call(swapping)], saved => {
      expect saved[0] != saved[1]
    })
  })
}
