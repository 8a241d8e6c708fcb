import test_tabs { css }
import server/scenarios { TestClient, kill, start }
import ./main { play }
import ./trays
import ./helpers/accounts { joined }
import ./helpers/catalog_entries { every_test_of_two }
import ./helpers/decisions { decide, take_back }
import ./helpers/desks { open_desk }
import ./helpers/pages { pick }
import ./helpers/requests { ask, proposal, withdraw_from }
import ./helpers/samples { sample_museum }

fn titles(scholar: TestClient) -> List<Text> {
  scholar.send(Server.asking.mine()).map(request => request.test.title())
}

test "each scholar sees their own requests, newest first" with scenarios {
  play(() => {
    (_, ann, bo) = (open_desk(3), joined("ann"), joined("bo"))
    ask(ann, "2B-3D")
    scenarios.wait(1m)
    ask(ann, "2A-1C", reason: "Same hand")
    ask(bo, "1C-2A", reason: "Same clay")
    expect titles(ann) == ["IM 1 edge C with IM 2 edge A", "IM 2 edge B with IM 3 edge D"]
    expect bo.send(Server.asking.mine()).map(request => request.reason) == ["Same clay"]
  })
}

test "a mistaken request is refused, with the reason" with scenarios {
  play(() => {
    (_, ann) = (open_desk(2), joined("ann"))
    ask(ann, "1C-2A")
    expect ask(ann, "2A-1C") fails e and e.message == "You've already asked for this test."
    expect ask(ann, "1A-1C") fails e and e.message == "Choose two different fragments."
    for missing in ["1A-2Z", "1A-9A"] {
      expect ask(ann, missing) fails e and e.message.contains("no longer in the catalog")
    }
  })
}

test "withdrawing takes back only one's own request" with scenarios {
  play(() => {
    (_, ann, bo, cy) = (open_desk(2), joined("ann"), joined("bo"), joined("cy"))
    ask(ann, "1C-2A")
    ask(bo, "1C-2A")
    for scholar in [copy ann, cy] { withdraw_from(scholar, "1C-2A") }
    expect titles(ann).is_empty() and titles(bo).size == 1
  })
}

test "a request that's sent again after the server is killed is saved once" with scenarios {
  play(() => {
    (_, ann) = (open_desk(2), joined("ann"))
    same_call = ann.with_header("idempotency-key", "k1")
    ask(same_call, "1C-2A")
    kill()
    start([])
    ask(same_call, "1C-2A")
    expect titles(ann).size == 1
  })
}

test "one scholar can't bury the desk by asking for everything" with scenarios {
  set_time_limit(5m)
  play(() => {
    (zainab, eve) = (open_desk(0), joined("eve"))
    for test in every_test_of_two(zainab) { _ = eve.post_call(proposal(test)) }

    expect zainab.send(Server.trays.waiting_count()) == 500

    // A result or a withdrawal makes room for one more, but being ruled out doesn't.
    decide(zainab, "1A-2A", :join)
    ask(eve, "1X-2B")
    expect ask(eve, "1X-2C") fails e and e.message.contains("Withdraw one")
    withdraw_from(eve, "1A-2B")
    ask(eve, "1X-2C")
    ask(joined("ann"), "1X-2D")
  })
}

// ## Through the page

test "a scholar starts from a free edge, asks, and later withdraws" with scenarios, test_tabs {
  play(() => {
    (_, tab) = (open_desk(11), joined("ann").open_tab("/fragments/10"))
    tab.click("Propose a join for edge C")
    expect tab.value("First fragment") == "IM 10" and tab.is_disabled("Send request")
    pick(tab, "Second fragment", "IM 1", "A")
    expect tab.count(css(".seam.trial")) == 1
    expect tab.texts(css(".edge-tag.marked")) == ["C", "A"]
    tab.type("Why might they join?", "Same hand")
    tab.set_network(:lost_reply(1))
    tab.click("Send request")
    expect test_tabs.becomes_true(45s, () => tab.address() == "/requests")
    expect tab.texts(css(".requests p")) == ["IM 1 edge A with IM 10 edge C", "Same hand"]

    tab.click("Withdraw IM 1 edge A with IM 10 edge C")
    tab.click("Withdraw it")
    expect tab.has_text(css(".empty"), "ask for a test")
  })
}

test "the form flags a taken edge, and stops a pair that has been tried" with scenarios, test_tabs {
  play(() => {
    tab = sample_museum().tom.open_tab("/ask?one=1&one_edge=A")
    pick(tab, "Second fragment", "IM 124544", "C")
    expect tab.has_text(
      css("form .alert"),
      "Already joined: IM 124501 edge A with IM 124517 edge C",
    )
    expect tab.texts(css(".edge-choices button"))
      == ["A taken", "B taken", "C taken", "A top", "B bottom", "C left"]
    expect tab.is_enabled("Send request") and tab.count(css(".drawing")) == 2

    stopped = [
      ("one=2&one_edge=C", "IM 124501", "A", "These edges are already joined."),
      ("one=12&one_edge=A", "IM 124530", "C", "and the result was “Mismatch”."),
      ("one=5&one_edge=A", "IM 124544", "B", "Choose two different fragments."),
    ]
    for (start_at, number, label, message) in stopped {
      tab.visit("/ask?{start_at}")
      pick(tab, "Second fragment", number, label)
      expect tab.has_text(css("form .alert"), message) and tab.is_disabled("Send request")
    }
  })
}

test "a scholar's list follows the desk's decisions" with scenarios, test_tabs {
  play(() => {
    museum = sample_museum()
    tab = museum.tom.open_tab("/requests")
    expect tab.texts(css(".stats dd")) == ["3", "1", "2"]
    expect tab.texts(css(".blocker"))
      == ["Ruled out by the join of IM 124501 edge A with IM 124517 edge C."]

    decide(museum.zainab, "2B-5A", :join)
    expect test_tabs.becomes_true(15s, () => tab.texts(css(".stats dd")) == ["1", "2", "2"])
    expect tab.texts(css(".requests .badge"))
      == ["Waiting", "Ruled out", "Ruled out", "Joined", "Mismatch", "Joined", "Joined"]
    expect tab.is_visible("Credited to Layla, who asked before you, Mar 1, 2027")
    expect tab.texts(css(".requests button")).chunks(2).map(row => row.join(", "))
      == List.filled(3, "Change edges, Withdraw")

    take_back(museum.zainab, "2B-5A")
    expect test_tabs.becomes_true(15s, () => tab.texts(css(".stats dd")) == ["3", "1", "2"])
  })
}
