// Handling notes that are saved by themselves, and what becomes of one that's still being typed.
import test_tabs { BrowserTab, becomes_true, css }
import server/scenarios { TestClient }
import ./account { joined }
import ./asking { ask, pair_of, request_for }
import ./bench { record_on }
import ./cataloging { open_desk }
import ./deciding { take_back }
import ./main { play }

const title = "IM 7 edge A with IM 8 edge C"
const flake = "A flake came off IM 8"

// The card for 7A with 8C, or a part of it.
fn on_card(part: Str = "") -> Text { `article[aria-label="` + title + `"] ` + part }

fn save_note(tab: BrowserTab) { tab.click(css(on_card("button"), text: "Save note only")) }

// Each row's test, kind, note and cataloger, newest first.
fn log_rows(cataloger: TestClient) -> List<Text> {
  cells = cataloger.open_tab("/desk/log").texts(css("tbody td"))
  cells.chunks(5).map(row => row[..4].join(" | "))
}

test "a note can be saved after a rival's join has ruled its test out" with scenarios, test_tabs {
  play(() => {
    (zainab, ann) = (open_desk(8), joined("ann"))
    ask(ann, "7A", "8C")
    ask(ann, "7A", "6C")
    tab = zainab.open_tab("/desk/trays/7")
    tab.type(css(on_card("textarea")), flake)
    record_on(tab, "IM 7 edge A with IM 6 edge C", "Join")
    expect tab.count(css(on_card("textarea"))) == 1
    save_note(tab)
    expect tab.count(css(".test")) == 0 and tab.texts(css(".log p")) == [flake]

    request = request_for(ann, "7A", "8C")
    expect request.status is :ruled_out and request.tried_at is none
    expect log_rows(zainab)
      == ["{title} | Note | {flake} | zainab", "IM 6 edge C with IM 7 edge A | Joined |  | zainab"]
    for id in [7, 8] {
      tab.visit("/fragments/{id}")
      expect tab.texts(css(".log p")) == [flake] and tab.texts(css(".log .badge"))[0] == "Note"
    }

    take_back(zainab, "7A", "6C")
    tab.visit("/desk/trays/8")
    expect tab.texts(css(".test h2")) == ["IM 8 edge C with IM 7 edge A"]
    expect tab.texts(css(".log p")) == ["The lines don't run on.", flake]
  })
}

test "a note can be saved after the scholar has withdrawn" with scenarios, test_tabs {
  play(() => {
    (zainab, ann) = (open_desk(8), joined("ann"))
    ask(ann, "7A", "8C")
    tab = zainab.open_tab("/desk/trays/7")
    tab.type(css(on_card("textarea")), flake)
    ann.send(Server.asking.withdraw(pair_of("7A", "8C")))
    expect becomes_true(15s, () => tab.is_visible("0 tests waiting"))
    expect tab.count(css(on_card("textarea"))) == 1
    save_note(tab)
    expect log_rows(zainab) == ["{title} | Note | {flake} | zainab"]
    expect zainab.send(Server.bench.waiting_count()) == 0
  })
}
