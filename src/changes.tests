// Changing the edges of a request.
import test_tabs { BrowserTab, becomes_true, css }
import extra/data_table { Query }
import server/scenarios { TestClient, kill, start }
import ./asking
import ./deciding
import ./history
import ./main { play }
import ./register
import ./trays
import ./helpers/accounts { joined }
import ./helpers/catalog_entries { every_test_of_two }
import ./helpers/decisions {
  decide, make_join, never_shifted, on_tray, open_test, seen_now, take_back,
}
import ./helpers/desks { open_desk }
import ./helpers/moves { take_out_now }
import ./helpers/pages { needs, on_card, open_bench, ready, save_note_on }
import ./helpers/races { race }
import ./helpers/requests { ask, change, change_of, request_for, withdraw_from }
import ./helpers/shorthand { edge_title, edges_of, short, title_of }

fn requests_of(scholar: TestClient) -> List<Text> {
  scholar.send(Server.asking.mine()).map(it => "{short(it.test.title())} {it.status.name}")
}

fn askers(cataloger: TestClient, test: Str) -> List<Text> {
  open_test(cataloger, test).card.askers.map(it => copy it.name)
}

test "a change leaves the old test, and its credit, to whoever else asked for it" with scenarios {
  play(() => {
    (zainab, ann, bo) = (open_desk(4), joined("ann"), joined("bo"))
    ask(ann, "1A-2C", reason: "same hand")
    ask(bo, "1A-2C")
    (hers, his) = (request_for(ann, "1A-2C"), bo.send(Server.asking.mine()))
    scenarios.wait(1h)
    change(ann, "1A-2C", "2D-1B")
    changed = request_for(ann, "1B-2D")
    expect requests_of(ann) == ["1B-2D waiting"] and changed.reason == "same hand"
    expect changed.asked_at == hers.asked_at and bo.send(Server.asking.mine()) == his
    expect zainab.send(Server.trays.waiting_count()) == 2

    decide(zainab, "1A-2C", :join)
    decide(zainab, "1B-2D", :join)
    expect request_for(bo, "1A-2C").credit == some(:own)
    expect request_for(ann, "1B-2D").credit == some(:own)
  })
}

test "an older request that's changed takes nobody's credit" with scenarios {
  play(() => {
    (zainab, ann, bo) = (open_desk(4), joined("ann"), joined("bo"))
    ask(ann, "1A-2C")
    scenarios.wait(24h)
    ask(bo, "1B-2C")
    change(ann, "1A-2C", "1B-2C")
    expect request_for(ann, "1B-2C").asked_at < request_for(bo, "1B-2C").asked_at

    decide(zainab, "1B-2C", :join)
    expect request_for(bo, "1B-2C").credit == some(:own)
    expect request_for(ann, "1B-2C").credit == some(:other("bo"))
  })
}

test "choosing the same edges keeps one's turn, and changing back loses it" with scenarios {
  play(() => {
    (zainab, ann, bo) = (open_desk(4), joined("ann"), joined("bo"))
    ask(ann, "1A-2C")
    ask(bo, "1A-2C")
    change(ann, "1A-2C", "2C-1A")
    expect askers(zainab, "1A-2C") == ["ann", "bo"]
    change(ann, "1A-2C", "1B-2C")
    change(ann, "1B-2C", "1A-2C")
    expect askers(zainab, "1A-2C") == ["bo", "ann"] and askers(zainab, "1B-2C").is_empty()
  })
}

test "a change is refused, with the reason, and both lists stay as they were" with scenarios {
  play(() => {
    (zainab, ann, bo) = (open_desk(4), joined("ann"), joined("bo"))
    ask(ann, "1A-2C")
    ask(ann, "1B-2C")
    ask(bo, "1C-2C")
    decide(zainab, "1C-2C", :mismatch)
    lists = [ann.send(Server.asking.mine()), bo.send(Server.asking.mine())]

    elsewhere = "Choose one edge on each of this request's two fragments."
    gone = "You no longer have this request."
    tried = "This request has been tried, so it can't be changed."
    refusals: List<(TestClient, Str, Str, Str)> = [
      (ann, "1A-2C", "1B-2C", "You've already asked for this test."),
      (ann, "1A-2C", "1C-2C", "These edges have already been tried together."),
      (ann, "1A-2C", "1Z-2C", "One of those edges is no longer in the catalog. Choose again."),
      (ann, "1A-2C", "1A-3C", elsewhere),
      (ann, "1A-2C", "2A-3C", elsewhere),
      (ann, "1A-2C", "1A-1B", elsewhere),
      (bo, "1A-2C", "1D-2C", gone),
      (bo, "1A-2C", "1A-2C", gone),
      (zainab, "1A-2C", "1D-2C", gone),
      (bo, "1C-2C", "1D-2C", tried),
      (bo, "1C-2C", "1C-2C", tried),
    ]
    for (who, from, to, message) in refusals {
      expect change(who, from, to) fails e and e.message == message
      expect [ann.send(Server.asking.mine()), bo.send(Server.asking.mine())] == lists
    }

    change(ann, "1A-2C", "1A-2C")
    expect [ann.send(Server.asking.mine()), bo.send(Server.asking.mine())] == lists
  })
}

// Ann has 500 requests with no result. One is 1A-2C, and nobody has asked for 1B-2C or any of 1X.
fn scholar_at_limit(cataloger: TestClient) -> TestClient {
  ann = joined("ann")
  tests = every_test_of_two(cataloger).filter(test => test != "1B-2C")
  for test in tests[..500] { ask(ann, test) }
  ann
}

test "a scholar whom an undoing has left over their limit can still change a request"
    with scenarios {
  set_time_limit(5m)
  play(() => {
    zainab = open_desk(0)
    ann = scholar_at_limit(zainab)
    decide(zainab, "1A-2A", :mismatch)
    ask(ann, "1X-2A")
    take_back(zainab, "1A-2A")

    change(ann, "1A-2C", "1B-2C")
    expect requests_of(ann).size == 501 and requests_of(ann).has("1B-2C waiting")
    expect ask(ann, "1A-2C") fails e and e.message.contains("Withdraw one")
  })
}

test "of a result and two changes that come at once, just one is saved" with scenarios {
  play(() => {
    (zainab, ann) = (open_desk(4), joined("ann"))
    ask(ann, "1A-2C")
    joining = Server.deciding.record(seen_now(zainab, "1A-2C"), never_shifted, :join, "")
    changes = ["1B-2C", "1D-2C"].map(to => ann.new_call(change_of("1A-2C", to)))
    outcomes = ["1B-2C waiting", "1D-2C waiting", "1A-2C joined"]
    race(changes + [zainab.new_call(joining)], saved => {
      expect saved.count(it => it) == 1
      expect requests_of(ann) == [Text(outcomes[saved.find(true) else panic("one was saved")])]
    })
  })
}

test "a change is saved once, even if the server crashes or its disk fails" with scenarios {
  play(() => {
    (_, ann) = (open_desk(4), joined("ann"))
    ask(ann, "1A-2C")
    same_call = ann.with_header("idempotency-key", "k1")
    changing = change_of("1A-2C", "1B-2C")
    _ = simulate(() => same_call.post_call(changing))
    same_call.send(changing)
    expect requests_of(ann) == ["1B-2C waiting"]
  })
}

// ## At the desk

test "a test that an older request is changed to waits from that date, with its line unchanged"
    with scenarios, test_tabs {
  play(() => {
    (zainab, ann, bo) = (open_desk(4), joined("ann"), joined("bo"))
    ask(ann, "1A-2C")
    scenarios.wait(24h)
    ask(bo, "1B-2A")
    scenarios.wait(24h)
    ask(bo, "1B-2C")
    change(ann, "1A-2C", "1B-2C")

    expect on_tray(zainab, 1) == ["1B-2C", "1B-2A"]
    tab = zainab.open_tab("/desk/trays/1")
    expect tab.texts(css(".askers small")) == [
      "asked first, Mar 3, 2027, 9:00 AM",
      "changed to these edges later, having asked on Mar 1, 2027, 9:00 AM",
      "asked first, Mar 2, 2027, 9:00 AM",
    ]

    tab.visit("/desk/register")
    expect tab.texts(css("tbody td"))[4..]
      == ["IM 1 edge B with IM 2 edge C", "Waiting", "bo, then ann", "Mar 1, 2027, 9:00 AM"]

    take_out_now(zainab, :group(1))
    on_bench = open_bench(zainab)
    expect needs(on_bench) == "1B-2C 1B-2A"
    expect on_bench.texts(css(".need > small"))[0] == "First asked Mar 1, 2027, 9:00 AM"
    take_out_now(zainab, :group(2))
    expect becomes_true(15s, () => ready(on_bench) == "1B-2C 1B-2A")

    withdraw_from(ann, "1B-2C")
    expect becomes_true(15s, () => ready(on_bench) == "1B-2A 1B-2C")
  })
}

test "a note that's being typed when its request is changed is saved on the old test"
    with scenarios, test_tabs {
  play(() => {
    (zainab, ann) = (open_desk(4), joined("ann"))
    ask(ann, "1A-2C")
    take_out_now(zainab, :tray(1))
    (tab, seen) = (open_bench(zainab), seen_now(zainab, "1A-2C"))
    tab.type(css("textarea"), "edge A is flaking")
    change(ann, "1A-2C", "1B-2C")
    expect becomes_true(15s, () => ready(tab) == "1A-2C 1B-2C")
    expect zainab.send(Server.deciding.record(seen, never_shifted, :mismatch, "")) fails e
      and e.message == "That request has been withdrawn."

    title = "IM 1 edge A with IM 2 edge C"
    expect tab.texts(css(on_card(title, "button"))) == ["Save note only", "Discard"]
    save_note_on(tab, title)
    expect ready(tab) == "1B-2C"
    log = zainab.send(Server.history.log(Query {})).rows
    expect log.map(it => "{short(it.test.title())} {it.note}") == ["1A-2C edge A is flaking"]
  })
}

test "on a tray, a card that's kept for its note follows a listed one of the same edge and date"
    with scenarios, test_tabs {
  to = each("1A-2B", "1A-2D")
  play(() => {
    (zainab, ann) = (open_desk(4), joined("ann"))
    for test in ["1B-3A", "1A-4A", "1A-2C", "1A-3C"] { ask(ann, test) }
    tab = zainab.open_tab("/desk/trays/1")
    tab.type(css(on_card(title_of("1A-2C"), "textarea")), "edge A is flaking")
    change(ann, "1A-2C", to)
    expect becomes_true(15s, () => tab.count(css(".test")) == 5)
    expect tab.texts(css(".test h2")).map(title => short(title)).join(" ")
      == "1A-4A {to} 1A-2C 1A-3C 1B-3A"
  })
}

// ## On My requests

// Opens the dialog for one request, and chooses the edges of another without sending them.
fn begin_change(tab: BrowserTab, from: Str, to: Str) {
  tab.click("Change edges of {title_of(from)}")
  ((one, other), (new_one, new_other)) = (edges_of(from), edges_of(to))
  expect pressed(tab) == [Text(one.label), Text(other.label)]
  for edge in [new_one, new_other] { tab.click(edge_title(edge)) }
}

fn pressed(tab: BrowserTab) -> List<Text> { tab.texts(css("dialog [aria-pressed=true] b")) }

fn is_dialog_open(tab: BrowserTab) -> Bool { tab.count(css("dialog.change")) > 0 }

test "a request that's changed on a phone keeps its reason, its date and its turn"
    with scenarios, test_tabs {
  play(() => {
    (zainab, ann, bo) = (open_desk(4), joined("ann"), joined("bo"))
    ask(ann, "1A-2C", reason: "same hand")
    scenarios.wait(24h)
    ask(bo, "1B-3D")
    take_out_now(zainab, :tray(1))
    scenarios.wait(24h)
    tab = ann.open_tab("/requests")
    tab.resize(390, 800)
    begin_change(tab, "1A-2C", "1D-2C")
    expect tab.texts(css(".edge-tag.marked")) == ["D", "C"]
    tab.click("Change request")
    expect tab.is_visible("Your request is now for IM 1 edge D with IM 2 edge C.")
    expect not is_dialog_open(tab)

    for _ in 0..2 {
      expect tab.texts(css(".requests p")) == ["IM 1 edge D with IM 2 edge C", "same hand"]
      expect tab.texts(css(".requests small > span")) == ["Waiting", "Asked Mar 1, 2027"]
      expect ready(open_bench(zainab)) == "1D-2C 1B-3D"
      expect zainab.send(Server.register.list(Query {})).rows.map(it => short(it.test.title()))
        == ["1B-3D", "1D-2C"]
      expect zainab.send(Server.history.log(Query {})).total == 0
      expect List.filled_by(4, i => Int(zainab.send(Server.history.file(i + 1)).moves.size))
        == [1, 1, 1, 0]

      kill()
      start([])
      tab.reload()
    }
  })
}

test "a request can be changed away from a taken edge, or to one after a warning"
    with scenarios, test_tabs {
  play(() => {
    (zainab, ann) = (open_desk(4), joined("ann"))
    make_join(zainab, joined("bo"), "1A-3C")
    ask(ann, "1A-2C")
    tab = ann.open_tab("/requests")
    expect tab.texts(css(".requests .badge")) == ["Ruled out"]
    begin_change(tab, "1A-2C", "1B-2C")
    expect tab.count(css("dialog .alert")) == 0
    tab.click("Change request")
    expect requests_of(ann) == ["1B-2C waiting"] and on_tray(zainab, 1) == ["1B-2C"]

    begin_change(tab, "1B-2C", "1A-2D")
    expect tab.texts(css("dialog .alert.warning p")) == [
      "Already joined: IM 1 edge A with IM 3 edge C",
      "You can still ask, but your request will be ruled out unless that's undone.",
    ]
    tab.click("Change request")
    expect requests_of(ann) == ["1A-2D ruled_out"]
      and zainab.send(Server.trays.waiting_count()) == 0

    take_back(zainab, "1A-3C")
    expect on_tray(zainab, 1) == ["1A-3C", "1A-2D"]
    expect zainab.send(Server.trays.waiting_count()) == 2
  })
}

test "a cataloger changes their own request, and is told why they can't have some edges"
    with scenarios, test_tabs {
  play(() => {
    (zainab, bo) = (open_desk(4), joined("bo"))
    for test in ["1A-2C", "1B-2C"] { ask(zainab, test) }
    ask(bo, "1C-2C")
    decide(zainab, "1C-2C", :mismatch)
    (tab, before) = (zainab.open_tab("/requests"), zainab.send(Server.asking.mine()))
    begin_change(tab, "1A-2C", "1B-2C")
    tab.click("Change request")
    expect tab.has_text(css("dialog form"), "You've already asked for this test.")
    tab.click("IM 1 edge C")
    expect tab.has_text(css("dialog .alert.danger"), "and the result was “Mismatch”.")
    expect tab.is_disabled("Change request")
    tab.click("Cancel")

    begin_change(tab, "1A-2C", "1A-2C")
    tab.click("Change request")
    expect not is_dialog_open(tab) and not tab.screen().contains("is now for")
    expect zainab.send(Server.asking.mine()) == before

    begin_change(tab, "1A-2C", "1D-2A")
    tab.click("Change request")
    expect requests_of(zainab).sorted() == ["1B-2C waiting", "1D-2A waiting"]
  })
}

test "a change that's begun is refused once its request is tried or withdrawn"
    with scenarios, test_tabs {
  play(() => {
    (zainab, ann) = (open_desk(4), joined("ann"))
    for test in ["1A-2C", "3A-4C"] { ask(ann, test) }
    tab = ann.open_tab("/requests")
    begin_change(tab, "1A-2C", "1B-2C")
    decide(zainab, "1A-2C", :uncertain)
    test_tabs.wait(10s)
    tab.click("Change request")
    expect tab.has_text(css("dialog form"), "has been tried, so it can't be changed.")
    tab.click("Cancel")
    expect tab.texts(css("[aria-label=Tried] .edge")) == ["IM 1 edge A", "IM 2 edge C"]
    expect tab.count(css("[aria-label=Tried] button")) == 0

    begin_change(tab, "3A-4C", "3B-4C")
    other_tab = ann.open_tab("/requests")
    other_tab.click("Withdraw IM 3 edge A with IM 4 edge C")
    other_tab.click("Withdraw it")
    test_tabs.wait(10s)
    tab.click("Change request")
    expect tab.has_text(css("dialog form"), "You no longer have this request.")
    expect requests_of(ann) == ["1A-2C uncertain"]
      and zainab.send(Server.trays.waiting_count()) == 0
  })
}

test "a scholar at their limit changes a request, and sees no error if the reply is lost"
    with scenarios, test_tabs {
  set_time_limit(5m)
  play(() => {
    ann = scholar_at_limit(open_desk(0))
    tab = ann.open_tab("/requests")
    begin_change(tab, "1A-2C", "1B-2C")
    tab.set_network(:lost_reply(1))
    tab.click("Change request")
    expect becomes_true(45s, () => not is_dialog_open(tab))
    expect tab.is_visible("Your request is now for IM 1 edge B with IM 2 edge C.")
    expect not tab.screen().contains("no longer")

    requests = requests_of(ann)
    expect requests.has("1B-2C waiting") and not requests.has("1A-2C waiting")
    expect requests.size == 500 and tab.texts(css(".stats dd")) == ["500", "0", "0"]
    expect ask(ann, "1A-2C") fails e and e.message.contains("Withdraw one")
  })
}
