// Handling notes that are saved by themselves, and what becomes of one that's still being typed.
import test_tabs { BrowserTab, becomes_true, css }
import server/scenarios { TestClient }
import ../share/results { Verdict }
import ./account { joined, signed_in }
import ./asking { ask, pair_of, request_for }
import ./bench { record_on }
import ./cataloging { open_desk }
import ./deciding { decide, make_join, take_back }
import ./main { play }

const title = "IM 7 edge A with IM 8 edge C"
const flake = "A flake came off IM 8"

// The card for 7A with 8C, or a part of it.
fn on_card(part: Str = "") -> Text { `article[aria-label="` + title + `"] ` + part }

fn save_note(tab: BrowserTab) { tab.click(css(on_card("button"), text: "Save note only")) }

// Each row's test, kind, note and cataloger, newest first.
fn log_rows(cataloger: TestClient) -> List<Text> {
  cells = cataloger.open_tab("/desk/log").texts(css("tbody td"))
  cells.chunks(5).map(row => row[..4].join(" | "))
}

test "a note can be saved after a rival's join has ruled its test out" with scenarios, test_tabs {
  play(() => {
    (zainab, ann) = (open_desk(8), joined("ann"))
    ask(ann, "7A", "8C")
    ask(ann, "7A", "6C")
    tab = zainab.open_tab("/desk/trays/7")
    tab.type(css(on_card("textarea")), flake)
    record_on(tab, "IM 7 edge A with IM 6 edge C", "Join")
    expect tab.count(css(on_card("textarea"))) == 1
    save_note(tab)
    expect tab.count(css(".test")) == 0 and tab.texts(css(".log p")) == [flake]

    request = request_for(ann, "7A", "8C")
    expect request.status is :ruled_out and request.tried_at is none
    expect log_rows(zainab)
      == ["{title} | Note | {flake} | zainab", "IM 6 edge C with IM 7 edge A | Joined |  | zainab"]
    for id in [7, 8] {
      tab.visit("/fragments/{id}")
      expect tab.texts(css(".log p")) == [flake] and tab.texts(css(".log .badge"))[0] == "Note"
    }

    take_back(zainab, "7A", "6C")
    tab.visit("/desk/trays/8")
    expect tab.texts(css(".test h2")) == ["IM 8 edge C with IM 7 edge A"]
    expect tab.texts(css(".log p")) == ["The lines don't run on.", flake]
  })
}

test "a note can be saved after the scholar has withdrawn" with scenarios, test_tabs {
  play(() => {
    (zainab, ann) = (open_desk(8), joined("ann"))
    ask(ann, "7A", "8C")
    tab = zainab.open_tab("/desk/trays/7")
    tab.type(css(on_card("textarea")), flake)
    ann.send(Server.asking.withdraw(pair_of("7A", "8C")))
    expect becomes_true(15s, () => tab.is_visible("0 tests waiting"))
    expect tab.count(css(on_card("textarea"))) == 1
    save_note(tab)
    expect log_rows(zainab) == ["{title} | Note | {flake} | zainab"]
    expect zainab.send(Server.bench.waiting_count()) == 0
  })
}

// ## Whatever happens while it's being typed

// Everything that anyone else can do to a waiting test, or to the tray that it's on.
type Interruption =
  | withdrawn
  | ruled_out
  | decided(Verdict)
  | decided_and_undone
  | ruled_out_and_restored
  | group_split

const interruptions: List<Interruption> = [
  :withdrawn,
  :ruled_out,
  :decided(:join),
  :decided(:mismatch),
  :decided(:uncertain),
  :decided_and_undone,
  :ruled_out_and_restored,
  :group_split,
]

// IM 6 is joined to IM 7, so the first is the tray that the test is on.
const screens = ["/desk/trays/6", "/desk/test?one=7&one_edge=A&other=8&other_edge=C"]

fn interrupt(interruption: Interruption, scholar: TestClient) {
  colleague = signed_in("admin")
  match interruption {
    :withdrawn => scholar.send(Server.asking.withdraw(pair_of("7A", "8C")))
    :ruled_out | :ruled_out_and_restored => make_join(colleague, scholar, "5A", "8C")
    :decided(verdict) => decide(colleague, "7A", "8C", verdict)
    :decided_and_undone => decide(colleague, "7A", "8C", :mismatch)
    :group_split => take_back(colleague, "6B", "7D")
  }

  test_tabs.wait(5s)
  if interruption is :decided_and_undone { take_back(colleague, "7A", "8C") }
  if interruption is :ruled_out_and_restored { take_back(colleague, "5A", "8C") }
  test_tabs.wait(5s)
}

// Tests that come before and after it stay on the tray throughout.
fn begin_note(address: Str) -> (TestClient, TestClient, BrowserTab) {
  (zainab, ann) = (open_desk(8), joined("ann"))
  make_join(zainab, ann, "6B", "7D")
  for (one, other) in [("6A", "1C"), ("7A", "8C"), ("7B", "2D")] { ask(ann, one, other) }
  tab = zainab.open_tab(address)
  tab.type(css(on_card("textarea")), flake)
  (zainab, ann, tab)
}

fn expect_saved_once(cataloger: TestClient) {
  rows = log_rows(cataloger).filter(row => row.contains(flake))
  expect rows == ["{title} | Note | {flake} | zainab"]
}

test "whatever becomes of its test, a note stays under the cursor and can be saved"
    with scenarios, test_tabs {
  set_time_limit(5m)
  (address, interruption) = (each(screens), each(interruptions))
  play(() => {
    (zainab, ann, tab) = begin_note(address)
    interrupt(interruption, ann)
    field = css(on_card("textarea"))
    expect tab.count(field) == 1 and tab.value(field) == flake and tab.is_focused(field)
    save_note(tab)
    expect_saved_once(zainab)
  })
}

test "a note can be saved if the result that it was sent with is refused"
    with scenarios, test_tabs {
  set_time_limit(5m)
  address = each(screens)
  interruption = each(Interruption.withdrawn, :ruled_out, :decided(:uncertain))
  play(() => {
    (zainab, ann, tab) = begin_note(address)
    tab.set_network(:late_request(2s))
    record_on(tab, title, "Join", note: flake)
    interrupt(interruption, ann)
    tab.set_network(:ok)
    test_tabs.wait(10s)
    field = css(on_card("textarea"))
    expect tab.count(field) == 1 and tab.value(field) == flake
    save_note(tab)
    expect_saved_once(zainab)
  })
}
