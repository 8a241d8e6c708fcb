// Changing the edges of a request. These tests write a test as "1A-2C".
import tasks
import test_tabs { becomes_true, css }
import extra/data_table { Query }
import server/scenarios { TestClient }
import ../share/pairs { Pair }
import ./account { joined }
import ./asking { ask, edge_of, every_test_of_two, pair_of, request_for }
import ./bench
import ./benches { needs, open_bench, ready }
import ./cataloging { open_desk }
import ./deciding { decide, seen_now, take_back }
import ./history
import ./main { play }
import ./moving { take_out_now }
import ./register

pub fn change(scholar: TestClient, from: Str, to: Str) {
  ([one, other], [new_one, new_other]) =
    (from.split('-').list(), to.split('-').list()) else panic("not two tests")
  scholar.send(
    Server.asking.change_edges(pair_of(one, other), edge_of(new_one), edge_of(new_other))
  )
}

fn short(pair: Pair) -> Text {
  "{pair.first.fragment}{pair.first.label}-{pair.second.fragment}{pair.second.label}"
}

fn listed(scholar: TestClient) -> List<Text> {
  scholar.send(Server.asking.mine()).map(it => "{short(it.test.pair)} {it.status.name}")
}

fn askers(cataloger: TestClient, one: Str, other: Str) -> List<Text> {
  cataloger.send(Server.bench.test(edge_of(one), edge_of(other))).test.askers
    .map(it => copy it.name)
}

test "a change leaves the old test, and its credit, to whoever else asked for it" with scenarios {
  play(() => {
    (zainab, ann, bo) = (open_desk(4), joined("ann"), joined("bo"))
    ask(ann, "1A", "2C", reason: "same hand")
    ask(bo, "1A", "2C")
    (hers, his) = (request_for(ann, "1A", "2C"), bo.send(Server.asking.mine()))
    scenarios.wait(1h)
    change(ann, "1A-2C", "2D-1B")
    changed = request_for(ann, "1B", "2D")
    expect listed(ann) == ["1B-2D waiting"] and changed.reason == "same hand"
    expect changed.asked_at == hers.asked_at and bo.send(Server.asking.mine()) == his
    expect zainab.send(Server.bench.waiting_count()) == 2

    decide(zainab, "1A", "2C", :join)
    decide(zainab, "1B", "2D", :join)
    expect request_for(bo, "1A", "2C").credit == some(:own)
    expect request_for(ann, "1B", "2D").credit == some(:own)
  })
}

test "an older request that's changed takes nobody's credit" with scenarios {
  play(() => {
    (zainab, ann, bo) = (open_desk(4), joined("ann"), joined("bo"))
    ask(ann, "1A", "2C")
    scenarios.wait(24h)
    ask(bo, "1B", "2C")
    change(ann, "1A-2C", "1B-2C")
    expect request_for(ann, "1B", "2C").asked_at < request_for(bo, "1B", "2C").asked_at

    decide(zainab, "1B", "2C", :join)
    expect request_for(bo, "1B", "2C").credit == some(:own)
    expect request_for(ann, "1B", "2C").credit == some(:other("bo"))
  })
}

test "choosing the same edges keeps one's place, and changing back loses it" with scenarios {
  play(() => {
    (zainab, ann, bo) = (open_desk(4), joined("ann"), joined("bo"))
    ask(ann, "1A", "2C")
    ask(bo, "1A", "2C")
    change(ann, "1A-2C", "2C-1A")
    expect askers(zainab, "1A", "2C") == ["ann", "bo"]
    change(ann, "1A-2C", "1B-2C")
    change(ann, "1B-2C", "1A-2C")
    expect askers(zainab, "1A", "2C") == ["bo", "ann"] and askers(zainab, "1B", "2C").is_empty()
  })
}

test "a change is refused, with the reason, and both lists stay as they were" with scenarios {
  play(() => {
    (zainab, ann, bo) = (open_desk(4), joined("ann"), joined("bo"))
    ask(ann, "1A", "2C")
    ask(ann, "1B", "2C")
    ask(bo, "1C", "2C")
    decide(zainab, "1C", "2C", :mismatch)
    lists = [ann.send(Server.asking.mine()), bo.send(Server.asking.mine())]

    elsewhere = "Choose one edge on each of this request's two fragments."
    gone = "You no longer have this request."
    tried = "This request has been tried, so it can't be changed."
    refusals: List<(TestClient, Str, Str, Str)> = [
      (ann, "1A-2C", "1B-2C", "You've already asked for this test."),
      (ann, "1A-2C", "1C-2C", "These edges have already been tried together."),
      (ann, "1A-2C", "1Z-2C", "One of those edges is no longer in the catalog. Choose again."),
      (ann, "1A-2C", "1A-3C", elsewhere),
      (ann, "1A-2C", "2A-3C", elsewhere),
      (ann, "1A-2C", "1A-1B", elsewhere),
      (bo, "1A-2C", "1D-2C", gone),
      (bo, "1A-2C", "1A-2C", gone),
      (zainab, "1A-2C", "1D-2C", gone),
      (bo, "1C-2C", "1D-2C", tried),
      (bo, "1C-2C", "1C-2C", tried),
    ]
    for (who, from, to, message) in refusals {
      expect change(who, from, to) fails e and e.message == message
      expect [ann.send(Server.asking.mine()), bo.send(Server.asking.mine())] == lists
    }

    change(ann, "1A-2C", "1A-2C")
    expect [ann.send(Server.asking.mine()), bo.send(Server.asking.mine())] == lists
  })
}

// Ann has 500 requests with no result. One is 1A-2C, and nobody has asked for 1B-2C or any of 1X.
fn scholar_at_limit(cataloger: TestClient) -> TestClient {
  ann = joined("ann")
  tests = every_test_of_two(cataloger).filter(((one, other)) => one != "1B" or other != "2C")
  for (one, other) in tests[..500] { ask(ann, one, other) }
  ann
}

test "a scholar whom an undoing has left over their limit can still change a request"
    with scenarios {
  set_time_limit(5m)
  play(() => {
    zainab = open_desk(0)
    ann = scholar_at_limit(zainab)
    decide(zainab, "1A", "2A", :mismatch)
    ask(ann, "1X", "2A")
    take_back(zainab, "1A", "2A")

    change(ann, "1A-2C", "1B-2C")
    expect listed(ann).size == 501 and listed(ann).has("1B-2C waiting")
    expect ask(ann, "1A", "2C") fails e and e.message.contains("Withdraw one")
  })
}

test "of a result and two changes that come at once, just one is saved" with scenarios {
  play(() => {
    (zainab, ann) = (open_desk(4), joined("ann"))
    ask(ann, "1A", "2C")
    joining = Server.deciding.record(seen_now(zainab, "1A", "2C"), :join, "")
    changes = ["1B", "1D"].map(
      to => Server.asking.change_edges(pair_of("1A", "2C"), edge_of(to), edge_of("2C"))
    )
    outcomes = ["1B-2C waiting", "1D-2C waiting", "1A-2C joined"]
    simulate(only: [], () => {
      saved = tasks.map_index(3, i => {
        reply = if i == 2 { zainab.post_call(joining) } else { ann.post_call(changes[i]) }
        reply.status() == 200
      })

      expect saved.count(it => it) == 1
      expect listed(ann) == [Text(outcomes[saved.find(true) else panic("one was saved")])]
    })
  })
}

test "a change is saved once, even if the server crashes or its disk fails" with scenarios {
  play(() => {
    (_, ann) = (open_desk(4), joined("ann"))
    ask(ann, "1A", "2C")
    same_call = ann.with_header("idempotency-key", "k1")
    changing = Server.asking.change_edges(pair_of("1A", "2C"), edge_of("1B"), edge_of("2C"))
    _ = simulate(() => same_call.post_call(changing))
    same_call.send(changing)
    expect listed(ann) == ["1B-2C waiting"]
  })
}

// ## At the desk

test "a test that an older request is changed to waits from that date, with its line unchanged"
    with scenarios, test_tabs {
  play(() => {
    (zainab, ann, bo) = (open_desk(4), joined("ann"), joined("bo"))
    ask(ann, "1A", "2C")
    scenarios.wait(24h)
    ask(bo, "1B", "2A")
    scenarios.wait(24h)
    ask(bo, "1B", "2C")
    change(ann, "1A-2C", "1B-2C")

    expect zainab.send(Server.bench.tray(1)).tests.map(it => short(it.test.pair))
      == ["1B-2C", "1B-2A"]
    tab = zainab.open_tab("/desk/trays/1")
    expect tab.texts(css(".askers small")) == [
      "asked first, Mar 3, 2027, 9:00 AM",
      "changed to these edges later, having asked on Mar 1, 2027, 9:00 AM",
      "asked first, Mar 2, 2027, 9:00 AM",
    ]

    tab.visit("/desk/register")
    expect tab.texts(css("tbody td"))[4..]
      == ["IM 1 edge B with IM 2 edge C", "Waiting", "bo, then ann", "Mar 1, 2027, 9:00 AM"]

    take_out_now(zainab, :group(1))
    on_bench = open_bench(zainab)
    expect needs(on_bench) == "1B-2C 1B-2A"
    expect on_bench.texts(css(".need > small"))[0] == "First asked Mar 1, 2027, 9:00 AM"
    take_out_now(zainab, :group(2))
    expect becomes_true(15s, () => ready(on_bench) == "1B-2C 1B-2A")

    ann.send(Server.asking.withdraw(pair_of("1B", "2C")))
    expect becomes_true(15s, () => ready(on_bench) == "1B-2A 1B-2C")
  })
}

test "a note that's being typed when its request is changed is saved on the old test"
    with scenarios, test_tabs {
  play(() => {
    (zainab, ann) = (open_desk(4), joined("ann"))
    ask(ann, "1A", "2C")
    take_out_now(zainab, :tray(1))
    (tab, seen) = (open_bench(zainab), seen_now(zainab, "1A", "2C"))
    tab.type(css("textarea"), "edge A is flaking")
    change(ann, "1A-2C", "1B-2C")
    expect becomes_true(15s, () => ready(tab) == "1A-2C 1B-2C")
    expect zainab.send(Server.deciding.record(seen, :mismatch, "")) fails e
      and e.message == "That request has been withdrawn."

    card = `article[aria-label="IM 1 edge A with IM 2 edge C"]`
    expect tab.texts(css("{card} button")) == ["Save note only", "Discard"]
    tab.click(css("{card} button", text: "Save note only"))
    expect ready(tab) == "1B-2C"
    log = zainab.send(Server.history.log(Query {})).rows
    expect log.map(it => "{short(it.test.pair)} {it.note}") == ["1A-2C edge A is flaking"]
  })
}
