// A bench's page. moving.tests has the moves that are made without it.
import test_tabs { BrowserTab, becomes_true, css }
import server/scenarios { TestClient, kill, start }
import ./history
import ./main { play }
import ./people
import ./helpers/accounts { joined, signed_in }
import ./helpers/decisions { decide, make_join, take_back, write_note }
import ./helpers/desks {
  Desk, busy_desk, desk_with_tray_out, empty_desk, open_desk, open_shelved_desk,
}
import ./helpers/moves { holders, move_counts, put_back_now, take_out_now, trips }
import ./helpers/pages {
  expect_pieces_first, needs, on_card, open_bench, page_of, ready, record_on, save_note_on,
}
import ./helpers/requests { ask, withdraw_from }

const numbers = "li > div > a"

fn pieces(tab: BrowserTab) -> Text { tab.texts(css(".pieces {numbers}")).join(", ") }

fn waiting(tab: BrowserTab) -> List<Text> { tab.texts(css(".pieces .waiting")) }

fn listed_benches(cataloger: TestClient) -> List<Text> {
  cataloger.open_tab("/desk").texts(css(".benches li"))
}

test "a tray's pieces bring all of their tests to the bench, oldest first"
    with scenarios, test_tabs {
  play(() => {
    Desk { zainab, omar, .. } = busy_desk()
    write_note(omar, "5A-7C", "IM 5 is flaking")
    write_note(omar, "6A-7C", "Not on this bench")
    tab = zainab.open_tab("/desk")
    tab.click("Tray for IM 1")
    tab.click("Take out")
    tab.click("Go to your bench")
    expect tab.is_visible("zainab’s bench") and tab.is_visible("5 pieces out")
    expect pieces(tab) == "IM 1, IM 2, IM 3, IM 4, IM 5"
    expect tab.texts(css(".pieces small")) == List.filled_by(5, i => "Drawer {i + 1}")
    expect tab.texts(css(".pieces .joined {numbers}")) == ["IM 4", "IM 5"]
    expect tab.texts(css(".pieces li:has(.badge.warning) a")) == ["IM 5"]
    expect waiting(tab)
      == ["3 waiting tests", "2 waiting tests", "2 waiting tests", "2 waiting tests"]
    expect tab.texts(css(".log p")) == ["IM 5 is flaking"]
    expect ready(tab) == "1C-4A 1A-2C 1B-3D 2B-3A" and needs(tab) == "5B-6D"
    expect tab.texts(css(".need li > div > *")) == ["IM 6", "Drawer 6", "In the store · 0 trips"]
    expect listed_benches(omar) == ["zainab’s bench 5 pieces"]

    expect_pieces_first(tab)
    tab.set_printing(true)
    expect not tab.is_visible("Put back IM 1") and not tab.is_visible("Take out IM 6")
    expect tab.is_visible("3 waiting tests") and tab.is_visible("Drawer 6")
  })
}

test "working through a bench takes each piece out once" with scenarios, test_tabs {
  play(() => {
    zainab = desk_with_tray_out().zainab
    tab = open_bench(zainab)
    for title in tab.texts(css(".test h2")) { record_on(tab, title, "Mismatch") }
    expect waiting(tab) == ["Can go back", "Can go back", "Can go back", "1 waiting test"]
    tab.click("Put back IM 4 + IM 5")
    expect tab.has_text(css("dialog"), "1 test is waiting")
    tab.click("Cancel")
    expect holders(zainab) == "zzzzz---"

    tab.click("Take out IM 6")
    expect ready(tab) == "5B-6D" and needs(tab) == ""
    record_on(tab, "IM 5 edge B with IM 6 edge D", "Uncertain")
    for group in ["IM 1", "IM 2", "IM 3", "IM 4 + IM 5", "IM 6"] { tab.click("Put back {group}") }
    expect tab.is_visible("0 pieces out") and holders(zainab) == "--------"
    expect trips(zainab) == "11111100" and move_counts(zainab) == "22222200"
    expect listed_benches(zainab).is_empty()
    expect zainab.open_tab("/desk/log").count(css("tbody tr")) == 6
  })
}

test "a note outlasts a colleague's taking its piece over" with scenarios, test_tabs {
  play(() => {
    Desk { zainab, omar, .. } = desk_with_tray_out()
    (hers, his) = (open_bench(zainab), omar.open_tab(page_of(omar, "5B-6D")))
    title = "IM 1 edge C with IM 4 edge A"
    hers.type(css(on_card(title, "textarea")), "A flake came off")
    test_tabs.wait(2m)
    his.click("Take over IM 4 + IM 5")
    his.click("Take out")
    his.click("Go to your bench")
    expect ready(his) == "5B-6D" and needs(his) == "1C-4A"

    // Taking over doesn't change when a piece left the store.
    expect his.texts(css(".pieces .place")).map(text => Text(text.first_chars(27)))
      == ["00", "00", "02"].map(minute => "Out since Mar 1, 2027, 9:{minute}")

    expect becomes_true(15s, () => needs(hers) == "1C-4A")
    expect hers.texts(css(".need .place")) == ["With omar · 1 trip", "With omar · 1 trip"]
    expect hers.texts(css(".need li:has(.badge.warning) > div > a")) == ["IM 5"]
    expect ready(hers) == "1C-4A 1A-2C 1B-3D 2B-3A"
    expect hers.texts(css(on_card(title, "button"))) == ["Save note only", "Discard"]
    save_note_on(hers, title)
    expect ready(hers) == "1A-2C 1B-3D 2B-3A" and hers.texts(css(".log p")) == ["A flake came off"]
    expect trips(omar) == "11111100" and move_counts(omar) == "11122100"

    hers.click("Take over IM 4 + IM 5")
    expect ready(hers) == "1C-4A 1A-2C 1B-3D 2B-3A" and needs(hers) == "5B-6D"
  })
}

test "a note outlasts the emptying of its bench" with scenarios, test_tabs {
  play(() => {
    Desk { zainab, omar, ann } = empty_desk()
    ask(ann, "7A-8C")
    take_out_now(zainab, :tray(7))
    tab = open_bench(zainab)
    tab.type(css("textarea"), "Dusty")
    for id in [7, 8] { put_back_now(omar, id) }
    expect becomes_true(15s, () => tab.is_visible("0 pieces out"))
    expect tab.value(css("textarea")) == "Dusty" and tab.is_focused(css("textarea"))
    tab.click("Save note only")
    expect omar.send(Server.history.file(7)).lines.map(it => copy it.note) == ["Dusty"]
  })
}

test "a join on a colleague's bench moves nothing, and its group goes back whole"
    with scenarios, test_tabs {
  play(() => {
    Desk { zainab, omar, .. } = desk_with_tray_out()
    (hers, his) = (open_bench(zainab), omar.open_tab("/desk"))
    his.click("zainab’s bench")
    expect his.count(css(".need")) == 1 and his.count(css(".need button")) == 0
    decide(zainab, "5B-6D", :mismatch)
    record_on(his, "IM 1 edge C with IM 4 edge A", "Join")
    expect move_counts(omar) == "11111000"

    expect becomes_true(15s, () => hers.is_visible("These 3 are joined"))
    hers.click("Put back IM 1 + IM 4 + IM 5")
    expect hers.has_text(css("dialog"), "2 tests are waiting")
    hers.click(css("dialog button", text: "Put back"))
    expect holders(omar) == "-zz-----"
    expect ready(hers) == "2B-3A" and needs(hers) == "1A-2C 1B-3D"
    expect hers.texts(css(".need {numbers}")) == ["IM 1", "IM 4", "IM 5", "IM 1", "IM 4", "IM 5"]
  })
}

test "an undone join leaves two groups on the bench, which can go back apart"
    with scenarios, test_tabs {
  play(() => {
    zainab = desk_with_tray_out().zainab
    take_back(zainab, "4B-5D")
    tab = open_bench(zainab)
    expect waiting(tab).size == 5 and ready(tab) == "4B-5D 1C-4A 1A-2C 1B-3D 2B-3A"
    tab.click("Put back IM 5")
    tab.click(css("dialog button", text: "Put back"))
    expect holders(zainab) == "zzzz----" and needs(tab) == "4B-5D"

    tab.click(css(".need a", text: "See them together"))
    tab.click("Take out")
    expect holders(zainab) == "zzzzz---" and trips(zainab) == "11112000"
  })
}

test "a large group that several tests need has its rows once, and is named in full on each"
    with scenarios, test_tabs {
  play(() => {
    zainab = open_shelved_desk(10)
    for id in 1..9 { make_join(zainab, zainab, "{id}B-{id + 1}D") }
    for test in ["9A-10A", "1A-10B"] { ask(zainab, test) }
    take_out_now(zainab, :group(10))
    tab = open_bench(zainab)
    expect needs(tab) == "9A-10A 1A-10B" and tab.count(css(".need li")) == 9
    expect tab.texts(css(".need:last-child .brief p")) == [
      "IM 1, IM 2, IM 3, IM 4, IM 5, IM 6, IM 7, IM 8, IM 9",
      "Fragile IM 5",
      "In the store · Shelves and trips are listed above",
    ]

    tab.click(css(".need:last-child button"))
    expect ready(tab) == "9A-10A 1A-10B"
  })
}

test "a group of eight has its rows on every test that needs it" with scenarios, test_tabs {
  play(() => {
    (zainab, ann) = (open_desk(9), joined("ann"))
    for id in 1..8 { make_join(zainab, ann, "{id}B-{id + 1}D") }
    for test in ["1A-9A", "8A-9B"] { ask(ann, test) }
    take_out_now(zainab, :group(9))
    tab = open_bench(zainab)
    group = List.filled_by(8, i => Text("IM {i + 1}"))
    expect needs(tab) == "1A-9A 8A-9B" and tab.texts(css(".need {numbers}")) == group + group
    expect not tab.screen().contains("listed above")
  })
}

test "a group that changes while the question is open isn't put back" with scenarios, test_tabs {
  is_joined = each(true, false)
  play(() => {
    Desk { zainab, omar, ann } = desk_with_tray_out()
    tab = open_bench(zainab)
    tab.click("Put back IM 1")
    if is_joined { decide(omar, "1C-4A", :join) } else { ask(ann, "1D-8B") }
    test_tabs.wait(10s)
    tab.click(css("dialog button", text: "Put back"))
    expect tab.has_text(css("body"), "Nothing was") and holders(omar) == "zzzzz---"
  })
}

test "a withdrawal moves nothing, and the bench then says that its piece can go back"
    with scenarios, test_tabs {
  play(() => {
    Desk { zainab, ann, .. } = desk_with_tray_out()
    tab = open_bench(zainab)
    for test in ["1B-3D", "2B-3A"] { withdraw_from(ann, test) }

    expect becomes_true(15s, () => tab.is_visible("Can go back"))
    expect waiting(tab) == ["2 waiting tests", "1 waiting test", "Can go back", "2 waiting tests"]

    scholars = ann.open_tab(tab.address())
    expect scholars.count(css(".pieces")) == 0 and scholars.is_visible("Go to the first page")
    tab.visit("/desk/benches/nobody")
    expect tab.is_visible("There's no such bench.")
  })
}

test "a disabled or demoted cataloger's bench can be cleared, and every move outlasts a restart"
    with scenarios, test_tabs {
  is_disabled = each(true, false)
  play(() => {
    (Desk { zainab, omar, .. }, admin) = (desk_with_tray_out(), signed_in("admin"))
    id = zainab.send(Server.benches.list()).own_id
    admin.send(
      if is_disabled {
        Server.people.set_disabled(id, true)
      } else {
        Server.people.set_role(id, :scholar)
      }
    )
    expect zainab.send(Server.benches.get(id)) fails _

    scenarios.wait(2m)
    tab = omar.open_tab("/desk")
    tab.click("zainab’s bench")
    tab.click("Put back IM 2")
    tab.click(css("dialog button", text: "Put back"))
    tab.click("Take over IM 3")
    expect pieces(tab) == "IM 1, IM 4, IM 5"
    expect listed_benches(omar) == ["omar’s bench 1 piece", "zainab’s bench 3 pieces"]

    files = List.filled_by(8, i => omar.send(Server.history.file(i + 1)))
    kill()
    start([])
    expect List.filled_by(8, i => omar.send(Server.history.file(i + 1))) == files

    tab.visit("/fragments/2")
    expect tab.texts(css(".place")) == ["In the store · 1 trip"]
    expect tab.texts(css(".moves span"))
      == ["From zainab’s bench to the store", "From the store to zainab’s bench"]
    expect tab.texts(css(".moves small"))
      == ["By omar, Mar 1, 2027, 9:02 AM", "By zainab, Mar 1, 2027, 9:00 AM"]
    expect tab.count(css(".log")) == 0

    tab.visit("/fragments/5")
    expect tab.texts(css(".place")) == ["With zainab · 1 trip"]
    tab.visit("/fragments/7")
    expect tab.texts(css(".place")) == ["In the store · 0 trips"] and tab.count(css(".moves")) == 0
  })
}
