// A result for an edge that a correction has moved while its card was open.
import calls { Edit }
import random
import tasks
import test_tabs { BrowserTab, css }
import server/scenarios { TestClient }
import ../share/entries { Entry, Labels }
import ../share/results { Verdict }
import ./account { joined }
import ./asking { ask, request_for, withdraw_from }
import ./benches { open_bench }
import ./cataloging { Sides, add_fragment, labels_of, relabel, shuffle_one, stays_put }
import ./deciding { never_moved, seen_now }
import ./history
import ./main { play }
import ./moving { Desk, empty_desk, take_out_now }

type Screen = tray | bench | own_page

// The fragment has to have just one waiting test.
fn open_card(cataloger: TestClient, screen: Screen, fragment: Int = 1) -> BrowserTab {
  if screen is :bench {
    take_out_now(cataloger, :tray(fragment))
    return open_bench(cataloger)
  }

  tab = cataloger.open_tab("/desk/trays/{fragment}")
  if screen is :own_page { tab.click("See them together") }
  tab
}

// The page drops a press that comes just after another, or just after the button has shifted.
fn press_record(tab: BrowserTab) {
  test_tabs.wait(3s)
  tab.click("Record result")
}

fn logged_notes(cataloger: TestClient) -> List<Text> {
  cataloger.send(Server.history.file(1)).lines.map(line => copy line.note)
}

const as_cataloged = Labels { top: "A", right: "B", bottom: "C", left: "D" }
const upside_down = Labels { ..as_cataloged, top: "C", bottom: "A" }

test "a result is refused once if its edge has moved, even if it has been moved back"
    with scenarios, test_tabs {
  set_time_limit(5m)
  (screen, verdict, is_moved_back) = (each(Screen.all), each(Verdict.all), each(false, true))
  play(() => {
    Desk { zainab, omar, ann } = empty_desk()
    ask(ann, "1A-2C")
    tab = open_card(zainab, screen)
    tab.click(verdict.title)
    tab.type(css("textarea"), "tight fit")
    expect relabel(omar, 1, upside_down) == upside_down
    if is_moved_back { _ = relabel(omar, 1, as_cataloged) }

    press_record(tab)
    expect request_for(ann, "1A-2C").status is :waiting and logged_notes(zainab).is_empty()
    expect tab.has_text(css(".test form"), "IM 1 edge A has been moved")
    expect tab.value(css("textarea")) == "tight fit"

    tab.click("Mismatch")
    press_record(tab)
    expect request_for(ann, "1A-2C").status is :mismatch and logged_notes(zainab) == ["tight fit"]
  })
}

test "other corrections don't stop a result, but a change of order on its side does"
    with scenarios, test_tabs {
  play(() => {
    Desk { zainab, omar, ann } = empty_desk()
    ask(ann, "1A-2C")
    tab = open_card(zainab, :tray)
    tab.click("Join")
    saved = omar.send(Server.cataloging.entry(1))
    var corrected = copy saved
    corrected.details.description = "A corner"
    corrected.labels = Labels { top: "A, E", right: "D", bottom: "C", left: "B" }
    _ = omar.send(Server.cataloging.update(1, Edit.of(saved, corrected)))
    press_record(tab)
    expect request_for(ann, "1A-2C").status is :joined

    bo = joined("bo")
    _ = relabel(omar, add_fragment(omar, "IM 9"), Labels { top: "A, B" })
    ask(bo, "9A-8C")
    tab.visit("/desk/trays/9")
    tab.click("Join")
    _ = relabel(omar, 9, Labels { top: "B, A" })
    press_record(tab)
    expect request_for(bo, "9A-8C").status is :waiting
    expect tab.has_text(css(".test form"), "IM 9 edge A has been moved")
  })
}

// One card stays open throughout, and sometimes the corrections overtake its result on the way.
test "a result is refused just when a correction has moved its edge, and the refusal says which"
    with scenarios, test_tabs {
  set_time_limit(5m)
  seed = each(0, 1)
  play(() => {
    Desk { zainab, omar, ann } = empty_desk()
    ask(ann, "1A-2C")
    tab = open_card(zainab, :own_page)
    var sides: List<Sides> = [["A", "B", "C", "D"], ["A", "B", "C", "D"]]
    var rng = random.new(seed), outcomes = Set<List<Bool>>()
    for _ in 0..30 {
      test_tabs.wait(3s)
      tab.click(Verdict.all[rng.below(3)].title)
      is_on_its_way = rng.below(2) == 0
      if is_on_its_way {
        tab.set_network(:late_request(2s))
        press_record(tab)
      }

      var moved: List<Bool> = [false, false]
      for _ in 0..rng.below(8) {
        at = rng.below(2)
        before = copy sides[at]
        shuffle_one(edit sides[at], edit rng)
        _ = relabel(omar, at + 1, labels_of(sides[at]))
        if not stays_put(if at == 0 { 'A' } else { 'C' }, before, sides[at]) { moved[at] = true }
      }

      tab.set_network(:ok)
      if is_on_its_way { test_tabs.wait(10s) } else { press_record(tab) }
      if refusal_for(moved[0], moved[1]) is some(refusal) {
        expect request_for(ann, "1A-2C").status is :waiting
        expect tab.has_text(css(".test form"), "because {refusal} been moved")
        press_record(tab)
      }

      expect request_for(ann, "1A-2C").tried_at is not none
      test_tabs.wait(3s)
      tab.type("Why is it being undone?", "To try again")
      tab.click("Undo this result")
      outcomes.add(moved)
    }

    expect outcomes.size == 4
  })
}

table refusal_for(has_first_moved: Bool, has_second_moved: Bool) -> Str? {
  false | false => none
  true  | false => "IM 1 edge A has"
  false | true  => "IM 2 edge C has"
  true  | true  => "IM 1 edge A and IM 2 edge C have"
}

test "a result is refused if its label was removed, and then added on another side" with scenarios {
  play(() => {
    Desk { zainab, omar, ann } = empty_desk()
    ask(ann, "1A-2C")
    joining = Server.deciding.record(seen_now(zainab, "1A-2C"), never_moved, :join, "")
    withdraw_from(ann, "1A-2C")
    for labels in [Labels { right: "B" }, upside_down] { _ = relabel(omar, 1, labels) }
    ask(ann, "1A-2C")
    scenarios.kill()
    scenarios.start([])
    expect zainab.send(joining) fails e and e.message.contains("IM 1 edge A has been moved")
  })
}

test "of a join and a correction that moves its edge, sent at once, exactly one is saved"
    with scenarios {
  play(() => {
    Desk { zainab, omar, ann } = empty_desk()
    ask(ann, "1A-2C")
    joining = Server.deciding.record(seen_now(zainab, "1A-2C"), never_moved, :join, "")
    entry = omar.send(Server.cataloging.entry(1))
    swapping = Server.cataloging.update(1, Edit.of(entry, Entry { ..entry, labels: upside_down }))
    simulate(only: [], () => {
      saved = tasks.map_index(2, i => {
        reply = if i == 0 { zainab.post_call(joining) } else { omar.post_call(swapping) }
        reply.status() == 200
      })

      expect saved[0] != saved[1]
    })
  })
}
