// Handling notes that are saved by themselves, and what becomes of one that's still being typed.
import test_tabs { BrowserTab, becomes_true, css }
import server/scenarios { TestClient }
import ../share/results { Verdict }
import ./main { play }
import ./trays
import ./helpers/accounts { invited, joined, signed_in }
import ./helpers/decisions { decide, make_join, take_back, write_note }
import ./helpers/desks { open_desk }
import ./helpers/pages { Screen, on_card, record_on, save_note_on }
import ./helpers/requests { ask, request_for, withdraw_from }

const title = "IM 7 edge A with IM 8 edge C"
const flake = "A flake came off IM 8"

// Each row's test, kind, note and cataloger, newest first.
fn log_rows(cataloger: TestClient) -> List<Text> {
  cells = cataloger.open_tab("/desk/log").texts(css("tbody td"))
  cells.chunks(5).map(row => row[..4].join(" | "))
}

test "a note can be saved after a rival's join has ruled its test out" with scenarios, test_tabs {
  play(() => {
    (zainab, ann) = (open_desk(8), joined("ann"))
    ask(ann, "7A-8C")
    ask(ann, "7A-6C")
    tab = zainab.open_tab("/desk/trays/7")
    tab.type(css(on_card(title, "textarea")), flake)
    record_on(tab, "IM 7 edge A with IM 6 edge C", "Join")
    expect tab.count(css(on_card(title, "textarea"))) == 1
    save_note_on(tab, title)
    expect tab.count(css(".test")) == 0 and tab.texts(css(".log p")) == [flake]

    request = request_for(ann, "7A-8C")
    expect request.status is :ruled_out and request.tried_at is none
    expect log_rows(zainab)
      == ["{title} | Note | {flake} | zainab", "IM 6 edge C with IM 7 edge A | Joined |  | zainab"]
    for id in [7, 8] {
      tab.visit("/fragments/{id}")
      expect tab.texts(css(".log p")) == [flake] and tab.texts(css(".log .badge"))[0] == "Note"
    }

    take_back(zainab, "7A-6C")
    tab.visit("/desk/trays/8")
    expect tab.texts(css(".test h2")) == ["IM 8 edge C with IM 7 edge A"]
    expect tab.texts(css(".log p")) == ["The lines don't run on.", flake]
  })
}

test "a note can be saved after the scholar has withdrawn" with scenarios, test_tabs {
  play(() => {
    (zainab, ann) = (open_desk(8), joined("ann"))
    ask(ann, "7A-8C")
    tab = zainab.open_tab("/desk/trays/7")
    tab.type(css(on_card(title, "textarea")), flake)
    withdraw_from(ann, "7A-8C")
    expect becomes_true(15s, () => tab.is_visible("0 tests waiting"))
    expect tab.count(css(on_card(title, "textarea"))) == 1
    save_note_on(tab, title)
    expect log_rows(zainab) == ["{title} | Note | {flake} | zainab"]
    expect zainab.send(Server.trays.waiting_count()) == 0
  })
}

test "a colleague's note leaves an open result as it is" with scenarios, test_tabs {
  screen = each(Screen.tray(7), :test_page("7A-8C"))
  play(() => {
    (zainab, (omar, _)) = (open_desk(8), invited("omar", :cataloger))
    ask(joined("ann"), "7A-8C")
    tab = screen.open_for(omar)
    tab.click("Mismatch")
    tab.type(css("textarea"), "Too thick")
    write_note(zainab, "7A-8C", flake)
    expect becomes_true(15s, () => tab.is_visible(flake))
    expect tab.is_checked("Mismatch") and tab.value(css("textarea")) == "Too thick"

    tab.click("Record result")
    expect log_rows(zainab)
      == ["{title} | Mismatch | Too thick | omar", "{title} | Note | {flake} | zainab"]
    expect tab.texts(css(".log .badge")) == ["Mismatch", "Note"]
    if screen is :test_page(_) {
      expect tab.value(css("textarea")) == ""
    } else {
      expect tab.count(css(".test")) == 0
    }
  })
}

test "saving only the note records no result, whether or not one is chosen"
    with scenarios, test_tabs {
  play(() => {
    (zainab, ann) = (open_desk(8), joined("ann"))
    ask(ann, "7A-8C")
    tab = zainab.open_tab("/desk/trays/7")
    tab.type(css("textarea"), "  ")
    save_note_on(tab, title)
    expect tab.is_visible("Write the note first.")

    tab.type(css("textarea"), "Dusty")
    tab.click("Record result")
    expect tab.is_visible("Choose a result.") and tab.count(css(".log")) == 0
    save_note_on(tab, title)
    tab.click("Join")
    tab.type(css("textarea"), flake)
    save_note_on(tab, title)
    expect tab.texts(css(".log p")) == [flake, "Dusty"] and tab.value(css("textarea")) == ""
    expect tab.is_checked("Join") and request_for(ann, "7A-8C").status is :waiting

    tab.click("Record result")
    expect log_rows(zainab)[0] == "{title} | Joined |  | zainab"
  })
}

// ## Whatever happens while it's being typed

// Everything that anyone else can do to a waiting test, or to the tray that it's on.
type Interruption =
  | withdrawn
  | ruled_out
  | decided(Verdict)
  | decided_and_undone
  | ruled_out_and_restored
  | group_split

const interruptions: List<Interruption> = [
  :withdrawn,
  :ruled_out,
  :decided(:join),
  :decided(:mismatch),
  :decided(:uncertain),
  :decided_and_undone,
  :ruled_out_and_restored,
  :group_split,
]

// IM 6 is joined to IM 7, so the first is the tray that the test is on.
const screens: List<Screen> = [:tray(6), :test_page("7A-8C")]

fn interrupt(interruption: Interruption, scholar: TestClient) {
  colleague = signed_in("admin")
  match interruption {
    :withdrawn => withdraw_from(scholar, "7A-8C")
    :ruled_out | :ruled_out_and_restored => make_join(colleague, scholar, "5A-8C")
    :decided(verdict) => decide(colleague, "7A-8C", verdict)
    :decided_and_undone => decide(colleague, "7A-8C", :mismatch)
    :group_split => take_back(colleague, "6B-7D")
  }

  test_tabs.wait(5s)
  if interruption is :decided_and_undone { take_back(colleague, "7A-8C") }
  if interruption is :ruled_out_and_restored { take_back(colleague, "5A-8C") }
  test_tabs.wait(5s)
}

// Tests that come before and after it stay on the tray throughout.
fn begin_note(screen: Screen) -> (TestClient, TestClient, BrowserTab) {
  (zainab, ann) = (open_desk(8), joined("ann"))
  make_join(zainab, ann, "6B-7D")
  for test in ["6A-1C", "7A-8C", "7B-2D"] { ask(ann, test) }
  tab = screen.open_for(zainab)
  tab.type(css(on_card(title, "textarea")), flake)
  (zainab, ann, tab)
}

fn expect_saved_once(cataloger: TestClient) {
  rows = log_rows(cataloger).filter(row => row.contains(flake))
  expect rows == ["{title} | Note | {flake} | zainab"]
}

test "whatever becomes of its test, a note stays under the cursor and can be saved"
    with scenarios, test_tabs {
  set_time_limit(5m)
  (screen, interruption) = (each(screens), each(interruptions))
  play(() => {
    (zainab, ann, tab) = begin_note(screen)
    interrupt(interruption, ann)
    field = css(on_card(title, "textarea"))
    expect tab.count(field) == 1 and tab.value(field) == flake and tab.is_focused(field)
    save_note_on(tab, title)
    expect_saved_once(zainab)
  })
}

test "a note can be saved if the result that it was sent with is refused"
    with scenarios, test_tabs {
  set_time_limit(5m)
  screen = each(screens)
  interruption = each(Interruption.withdrawn, :ruled_out, :decided(:uncertain))
  play(() => {
    (zainab, ann, tab) = begin_note(screen)
    tab.set_network(:late_request(2s))
    record_on(tab, title, "Join", note: flake)
    interrupt(interruption, ann)
    tab.set_network(:ok)
    test_tabs.wait(10s)
    field = css(on_card(title, "textarea"))
    expect tab.count(field) == 1 and tab.value(field) == flake
    save_note_on(tab, title)
    expect_saved_once(zainab)
  })
}

test "a card that has left its tray stays in its place, until its note is discarded"
    with scenarios, test_tabs {
  play(() => {
    (_, ann, tab) = begin_note(:tray(6))
    titles = tab.texts(css(".test h2"))
    interrupt(:withdrawn, ann)
    expect tab.texts(css(".test h2")) == titles and titles[1] == title
    expect tab.texts(css(on_card(title, "button"))) == ["Save note only", "Discard"]
    expect tab.is_visible("2 tests waiting") and tab.count(css(on_card(title, "input"))) == 0

    tab.type(css(on_card(title, "textarea")), "")
    tab.click("Discard")
    expect tab.texts(css(".test h2")) == [copy titles[0], copy titles[2]]
  })
}

test "a note that has come back after a reload or Back is held in the same way"
    with scenarios, test_tabs {
  is_reloaded = each(true, false)
  play(() => {
    (zainab, ann, tab) = begin_note(:tray(6))
    tab.click(css(on_card(title, "label"), text: "Mismatch"))
    if is_reloaded {
      tab.reload()
    } else {
      tab.click(css(on_card(title, "a"), text: "See them together"))
      tab.back()
    }

    expect tab.is_checked(css(on_card(title, "input[value=mismatch]")))
    interrupt(:withdrawn, ann)
    save_note_on(tab, title)
    expect_saved_once(zainab)
  })
}

test "a colleague's result clears the choice that was open, but not the note"
    with scenarios, test_tabs {
  play(() => {
    (_, ann, tab) = begin_note(:test_page("7A-8C"))
    tab.click("Mismatch")
    interrupt(:decided(:uncertain), ann)
    expect not tab.is_checked("Mismatch") and tab.value(css("textarea")) == flake
  })
}
