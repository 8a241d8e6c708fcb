import calls { ExportCall }
import test_tabs { BrowserTab, css, role }
import server/scenarios { TestClient, kill, start }
import ../share/entries { Entry, Labels }
import ../share/fragments { Label }
import ./account { joined }
import ./bench
import ./cataloging { open_desk, plain_entry }
import ./deciding { decide, take_back }
import ./main { play }
import ./samples { sample_museum }

// Tests write a test as "12A-3C", which is edge A of fragment 12 with edge C of fragment 3.
pub fn edges_of(test: Str) -> (Edge, Edge) {
  [one, other] = test.split('-').list() else panic("not two edges")
  (edge_of(one), edge_of(other))
}

fn edge_of(written: Str) -> Edge {
  split = written.size - 1
  Edge {
    fragment: written[..split].to_int() else panic("no id"),
    label: Label.of(written[split..]) else panic("no label"),
  }
}

pub fn pair_of(test: Str) -> Pair {
  (one, other) = edges_of(test)
  Pair.between(one, other) else panic("one fragment")
}

// The title "IM 1 edge C with IM 4 edge A" is "1C-4A".
pub fn short(title: Str) -> Text {
  title.replace("IM ", "").replace(" edge ", "").replace(" with ", "-")
}

pub fn proposal(test: Str, reason: Str = "") -> ExportCall<()> {
  (one, other) = edges_of(test)
  Server.asking.propose(one, other, Remarks.of(reason) else panic("too long"))
}

pub fn ask(scholar: TestClient, test: Str, reason: Str = "") {
  scholar.send(proposal(test, reason))
}

pub fn withdrawal(test: Str) -> ExportCall<()> { Server.asking.withdraw(pair_of(test)) }

pub fn withdraw_from(scholar: TestClient, test: Str) { scholar.send(withdrawal(test)) }

pub fn change_of(from: Str, to: Str) -> ExportCall<()> {
  (one, other) = edges_of(to)
  Server.asking.change_edges(pair_of(from), one, other)
}

pub fn change(scholar: TestClient, from: Str, to: Str) { scholar.send(change_of(from, to)) }

pub fn request_for(scholar: TestClient, test: Str) -> OwnRequest {
  requests = scholar.send(Server.asking.mine())
  requests.first_where(it => it.test.pair == pair_of(test)) else panic("not asked for")
}

pub fn statuses(scholar: TestClient, tests: [Str]) -> List<Status> {
  tests.map(test => request_for(scholar, test).status)
}

fn titles(scholar: TestClient) -> List<Text> {
  scholar.send(Server.asking.mine()).map(request => request.test.title())
}

test "each scholar sees their own requests, newest first" with scenarios {
  play(() => {
    (_, ann, bo) = (open_desk(3), joined("ann"), joined("bo"))
    ask(ann, "2B-3D")
    scenarios.wait(1m)
    ask(ann, "2A-1C", reason: "Same hand")
    ask(bo, "1C-2A", reason: "Same clay")
    expect titles(ann) == ["IM 1 edge C with IM 2 edge A", "IM 2 edge B with IM 3 edge D"]
    expect bo.send(Server.asking.mine()).map(request => request.reason) == ["Same clay"]
  })
}

test "a mistaken request is refused, with the reason" with scenarios {
  play(() => {
    (_, ann) = (open_desk(2), joined("ann"))
    ask(ann, "1C-2A")
    expect ask(ann, "2A-1C") fails e and e.message == "You've already asked for this test."
    expect ask(ann, "1A-1C") fails e and e.message == "Choose two different fragments."
    for missing in ["1A-2Z", "1A-9A"] {
      expect ask(ann, missing) fails e and e.message.contains("no longer in the catalog")
    }
  })
}

test "withdrawing takes back only one's own request" with scenarios {
  play(() => {
    (_, ann, bo, cy) = (open_desk(2), joined("ann"), joined("bo"), joined("cy"))
    ask(ann, "1C-2A")
    ask(bo, "1C-2A")
    for scholar in [copy ann, cy] { withdraw_from(scholar, "1C-2A") }
    expect titles(ann).is_empty() and titles(bo).size == 1
  })
}

test "a request that's sent again after the server is killed is saved once" with scenarios {
  play(() => {
    (_, ann) = (open_desk(2), joined("ann"))
    same_call = ann.with_header("idempotency-key", "k1")
    ask(same_call, "1C-2A")
    kill()
    start([])
    ask(same_call, "1C-2A")
    expect titles(ann).size == 1
  })
}

const many_labels = "A B C D E F G H I J K L M N O P Q R S T U V W X"

// Adds two fragments with as many edges as they can have, and returns the 576 tests between them.
pub fn every_test_of_two(cataloger: TestClient) -> List<Text> {
  for number in ["IM 1", "IM 2"] {
    entry = Entry { ..plain_entry(number), labels: Labels { top: many_labels } }
    _ = cataloger.send(Server.cataloging.add(entry))
  }

  labels = many_labels.words().list()
  labels.flat_map(one => labels.map(other => Text("1{one}-2{other}")))
}

test "one scholar can't bury the desk by asking for everything" with scenarios {
  set_time_limit(5m)
  play(() => {
    (zainab, eve) = (open_desk(0), joined("eve"))
    for test in every_test_of_two(zainab) { _ = eve.post_call(proposal(test)) }

    expect zainab.send(Server.bench.waiting_count()) == 500

    // A result or a withdrawal makes room for one more, but being ruled out doesn't.
    decide(zainab, "1A-2A", :join)
    ask(eve, "1X-2B")
    expect ask(eve, "1X-2C") fails e and e.message.contains("Withdraw one")
    withdraw_from(eve, "1A-2B")
    ask(eve, "1X-2C")
    ask(joined("ann"), "1X-2D")
  })
}

// ## Through the page

pub fn pick(tab: BrowserTab, field: Str, number: Str, label: Str) {
  tab.type(field, number)
  test_tabs.wait(1s)
  tab.press_in(field, "enter")
  tab.click(
    css(`[aria-label="` + field + `'s edge"] [aria-label="` + "{number} edge {label}" + `"]`)
  )
}

test "a scholar starts from a free edge, asks, and later withdraws" with scenarios, test_tabs {
  play(() => {
    (_, tab) = (open_desk(11), joined("ann").open_tab("/fragments/10"))
    tab.click("Propose a join for edge C")
    expect tab.value("First fragment") == "IM 10" and tab.is_disabled("Send request")
    pick(tab, "Second fragment", "IM 1", "A")
    expect tab.count(css(".seam.trial")) == 1
    expect tab.texts(css(".edge-tag.marked")) == ["C", "A"]
    tab.type("Why might they join?", "Same hand")
    tab.set_network(:lost_reply(1))
    tab.click("Send request")
    expect test_tabs.becomes_true(45s, () => tab.address() == "/requests")
    expect tab.texts(css(".requests p")) == ["IM 1 edge A with IM 10 edge C", "Same hand"]

    tab.click("Withdraw IM 1 edge A with IM 10 edge C")
    tab.click("Withdraw it")
    expect tab.has_text(css(".empty"), "ask for a test")
  })
}

test "the form flags a taken edge, and stops a pair that has been tried" with scenarios, test_tabs {
  play(() => {
    tab = sample_museum().tom.open_tab("/ask?one=1&one_edge=A")
    pick(tab, "Second fragment", "IM 124544", "C")
    expect tab.has_text(
      css("form .alert"),
      "Already joined: IM 124501 edge A with IM 124517 edge C",
    )
    expect tab.texts(css(".edge-choices button"))
      == ["A taken", "B taken", "C taken", "A top", "B bottom", "C left"]
    expect tab.is_enabled("Send request") and tab.count(css(".drawing")) == 2

    stopped = [
      ("one=2&one_edge=C", "IM 124501", "A", "These edges are already joined."),
      ("one=12&one_edge=A", "IM 124530", "C", "and the result was “Mismatch”."),
      ("one=5&one_edge=A", "IM 124544", "B", "Choose two different fragments."),
    ]
    for (start_at, number, label, message) in stopped {
      tab.visit("/ask?{start_at}")
      pick(tab, "Second fragment", number, label)
      expect tab.has_text(css("form .alert"), message) and tab.is_disabled("Send request")
    }
  })
}

test "a scholar's list follows the desk's decisions" with scenarios, test_tabs {
  play(() => {
    museum = sample_museum()
    tab = museum.tom.open_tab("/requests")
    expect tab.texts(css(".stats dd")) == ["3", "1", "2"]
    expect tab.texts(css(".blocker"))
      == ["Ruled out by the join of IM 124501 edge A with IM 124517 edge C."]

    decide(museum.zainab, "2B-5A", :join)
    expect test_tabs.becomes_true(15s, () => tab.texts(css(".stats dd")) == ["1", "2", "2"])
    expect tab.texts(css(".requests .badge"))
      == ["Waiting", "Ruled out", "Ruled out", "Joined", "Mismatch", "Joined", "Joined"]
    expect tab.is_visible("Credited to Layla, who asked before you, Mar 1, 2027")
    expect tab.texts(css(".requests button")).chunks(2).map(row => row.join(", "))
      == List.filled(3, "Change edges, Withdraw")

    take_back(museum.zainab, "2B-5A")
    expect test_tabs.becomes_true(15s, () => tab.texts(css(".stats dd")) == ["3", "1", "2"])
  })
}
