import test_tabs { BrowserTab, becomes_true, css }
import server/scenarios { TestClient }
import ./cataloging
import ./main { play }
import ./helpers/accounts { joined, signed_in }
import ./helpers/catalog_entries { plain_entry }
import ./helpers/decisions { decide, make_join, on_tray, take_back }
import ./helpers/desks { open_desk, open_shelved_desk }
import ./helpers/pages { record_on }
import ./helpers/requests { ask, request_for }
import ./helpers/samples { sample_museum }

fn tray_counts(cataloger: TestClient) -> List<Text> {
  cataloger.send(Server.trays.list(50)).trays.map(it => "{it.group.title()}: {it.test_count}")
}

test "a tray gathers the waiting tests of every piece in its group" with scenarios {
  play(() => {
    (zainab, ann) = (open_desk(7), joined("ann"))
    make_join(zainab, ann, "2B-3D")
    for test in ["3C-4A", "1C-2A", "2C-3A", "2B-5D", "6B-7D", "3B-5A"] { ask(ann, test) }

    decide(zainab, "3B-5A", :uncertain)
    expect tray_counts(zainab) == ["IM 2 + IM 3: 3", "IM 6: 1"]
    expect on_tray(zainab, 3) == on_tray(zainab, 2)
    expect on_tray(zainab, 3) == ["2A-1C", "2C-3A", "3C-4A"]
    expect zainab.send(Server.trays.get(3)).to_fetch.map(it => it.id) == [2, 3, 1, 4]
  })
}

test "a join brings the new piece's tests onto the tray" with scenarios {
  play(() => {
    (zainab, ann) = (open_desk(4), joined("ann"))
    for test in ["1B-2D", "2B-3D", "3B-4D"] { ask(ann, test) }
    expect tray_counts(zainab) == ["IM 2: 2", "IM 3: 2"]
    decide(zainab, "1B-2D", :join)
    expect on_tray(zainab, 1) == ["2B-3D"]
    expect tray_counts(zainab) == ["IM 3: 2"]
  })
}

test "a tray dates from its earliest request, and is fragile if a piece to fetch is"
    with scenarios {
  play(() => {
    (zainab, ann) = (open_desk(2), joined("ann"))
    var flake = plain_entry("IM 3")
    flake.details.is_fragile = true
    _ = zainab.send(Server.cataloging.add(flake))
    ask(ann, "1B-2D")
    expect not zainab.send(Server.trays.list(50)).trays[0].is_fragile

    scenarios.wait(1m)
    ask(ann, "1C-3A")
    tray = copy zainab.send(Server.trays.list(50)).trays[0]
    expect tray.is_fragile and tray.since == request_for(ann, "1B-2D").asked_at
  })
}

// ## Through the page

test "a cataloger works through a tray, and a join clears its rival" with scenarios, test_tabs {
  play(() => {
    tab = sample_museum().zainab.open_tab("/desk")
    expect tab.texts(css("nav .badge")) == ["4"] and tab.is_visible("4 tests are waiting.")
    expect tab.texts(css(".tile h3")) == ["IM 124501 + IM 124517 + 2 more", "IM 58410 + IM 58433"]
    expect tab.texts(css(".tile .badge")) == ["3 tests", "Fragile", "1 test"]
    expect tab.texts(css(".tile p"))[0] == "6 pieces, first asked Mar 1, 2027"

    tab.click("Tray for IM 124501 + IM 124517 + 2 more")
    expect tab.texts(css(".test h2")) == [
      "IM 124517 edge B with IM 124544 edge A",
      "IM 124517 edge B with IM 124560 edge A",
      "IM 124522 edge C with IM 124560 edge A",
    ]
    expect tab.texts(css(".askers b")) == ["Layla", "Tom", "Tom", "Layla"]

    // Edge B of IM 124517 also has an uncertain test, which a join would rule out too.
    expect tab.texts(css(".rivals")).map(text => text.words().list()[5]) == ["2", "3", "1"]
    expect tab.texts(css(".edge-tag.marked")) == ["B", "C"]
    expect tab.texts(css(".fetch a"))[4..] == ["IM 124544", "IM 124560"]
    expect tab.texts(css(".fetch small"))[0] == "Cabinet 12, drawer 3"
    expect tab.texts(css(".fetch .badge"))
      == ["In the group", "In the group", "In the group", "Fragile", "In the group", "Fragile"]

    record_on(tab, "IM 124517 edge B with IM 124544 edge A", "Join")
    expect tab.texts(css(".test h2")) == ["IM 124522 edge C with IM 124560 edge A"]
    expect tab.count(css(".number-tag")) == 5
    record_on(tab, "IM 124522 edge C with IM 124560 edge A", "Uncertain")
    expect tab.has_text(css(".empty"), "its pieces can go back")
    expect tab.texts(css("nav .badge")) == ["1"]
  })
}

test "the desk lists 24 trays, and the rest when more are asked for" with scenarios, test_tabs {
  set_time_limit(2m)
  play(() => {
    (zainab, ann) = (open_desk(50), joined("ann"))
    for id in 1..50 by 2 { ask(ann, "{id}A-{id + 1}C") }
    titles = List.filled_by(25, i => Text("IM {2 * i + 1}"))
    tab = zainab.open_tab("/desk")
    expect tab.texts(css(".tile h3")) == titles[..24]
    tab.click("More trays")
    expect tab.texts(css(".tile h3")) == titles and not tab.is_visible("More trays")
  })
}

// IM 1 to IM 3 are one group, which is to be tried against IM 4. That's joined to the fragile IM 5.
fn desk_with_two_groups() -> TestClient {
  (zainab, ann) = (open_shelved_desk(8), joined("ann"))
  for test in ["1B-2D", "2B-3D", "4B-5D"] { make_join(zainab, ann, test) }

  ask(ann, "5A-6C")
  decide(zainab, "5A-6C", :mismatch, "IM 5 is flaking")
  ask(ann, "3B-4D")
  zainab
}

test "a tray warns of a fragile piece that's joined to one it fetches" with scenarios, test_tabs {
  play(() => {
    tab = desk_with_two_groups().open_tab("/desk")
    expect tab.texts(css(".tile h3")) == ["IM 1 + IM 2 + IM 3"]
    expect tab.texts(css(".tile .badge")) == ["1 test", "Fragile"]
    expect tab.texts(css(".tile p")) == ["5 pieces, first asked Mar 1, 2027"]

    tab.click("Tray for IM 1 + IM 2 + IM 3")
    expect_both_groups(tab)
    expect tab.texts(css(".log p")) == ["IM 5 is flaking"]
    tab.click("See them together")
    expect_both_groups(tab)
  })
}

fn expect_both_groups(tab: BrowserTab) {
  expect tab.texts(css(".fetch a")) == ["IM 1", "IM 2", "IM 3", "IM 4", "IM 5"]
  expect tab.texts(css(".fetch small"))
    == ["Drawer 1", "Drawer 2", "Drawer 3", "Drawer 4", "Drawer 5"]
  expect tab.texts(css(".fetch .badge.warning")) == ["Fragile"]
  expect tab.texts(css(".fetch h3")) == ["These 3 are joined", "These 2 are joined"]
  expect tab.texts(css(".fetch:last-child a")) == ["IM 4", "IM 5"]
}

test "once its join is undone, a fragile piece stays in the store" with scenarios, test_tabs {
  play(() => {
    zainab = desk_with_two_groups()
    take_back(zainab, "4B-5D")
    tab = zainab.open_tab("/desk/trays/1")
    expect tab.texts(css(".fetch a")) == ["IM 1", "IM 2", "IM 3", "IM 4"]
    expect tab.texts(css(".fetch.joined a")) == ["IM 1", "IM 2", "IM 3"]
    expect not tab.is_visible("Fragile") and not tab.is_visible("IM 5 is flaking")

    tab.visit("/desk")
    expect tab.texts(css(".tile h3")) == ["IM 4"]
    expect tab.texts(css(".tile .badge")) == ["2 tests", "Fragile"]
    expect tab.texts(css(".tile p")) == ["5 pieces, first asked Mar 1, 2027"]
  })
}

test "a cataloger whose join is overtaken by a rival is told so" with scenarios, test_tabs {
  play(() => {
    museum = sample_museum()
    tab = museum.zainab.open_tab("/desk/trays/1")
    tab.set_network(:late_request(2s))
    record_on(tab, "IM 124517 edge B with IM 124560 edge A", "Join")
    decide(signed_in("admin"), "2B-5A", :join)
    expect becomes_true(15s, () => tab.has_text(css("body"), "Its status is now “Ruled out”."))
    expect request_for(museum.tom, "2B-6A").status is :ruled_out
  })
}

test "a scholar has no link to the desk, and can't open it" with scenarios, test_tabs {
  play(() => {
    tab = sample_museum().tom.open_tab("/")
    expect not tab.has_text(css("header nav"), "Desk")
    for address in ["/desk", "/desk/trays/1"] {
      tab.visit(address)
      expect tab.count(css(".tile, .test")) == 0 and tab.is_visible("Go to the first page")
    }
  })
}
