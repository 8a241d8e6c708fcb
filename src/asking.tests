import server/scenarios { TestClient, kill, start }
import ../share/fragments { Label }
import ./account { joined }
import ./cataloging { open_desk }
import ./main { play }

// Tests write edge A of fragment 12 as "12A".
pub fn edge_of(short: Str) -> Edge {
  split = short.size - 1
  Edge {
    fragment: short[..split].to_int() else panic("no id"),
    label: Label.of(short[split..]) else panic("no label"),
  }
}

pub fn pair_of(one: Str, other: Str) -> Pair {
  Pair.between(edge_of(one), edge_of(other)) else panic("one fragment")
}

pub fn ask(scholar: TestClient, one: Str, other: Str, reason: Str = "") {
  remarks = Remarks.of(reason) else panic("too long")
  scholar.send(Server.asking.propose(edge_of(one), edge_of(other), remarks))
}

pub fn request_for(scholar: TestClient, one: Str, other: Str) -> OwnRequest {
  requests = scholar.send(Server.asking.mine())
  requests.first_where(it => it.test.pair == pair_of(one, other)) else panic("not asked for")
}

pub fn statuses(scholar: TestClient, tests: [(Str, Str)]) -> List<Status> {
  tests.map(((one, other)) => request_for(scholar, one, other).status)
}

fn titles(scholar: TestClient) -> List<Text> {
  scholar.send(Server.asking.mine()).map(request => request.test.title())
}

test "each scholar sees their own requests, newest first" with scenarios {
  play(() => {
    (_, ann, bo) = (open_desk(3), joined("ann"), joined("bo"))
    ask(ann, "2B", "3D")
    scenarios.wait(1m)
    ask(ann, "2A", "1C", reason: "Same hand")
    ask(bo, "1C", "2A", reason: "Same clay")
    expect titles(ann) == ["IM 1 edge C with IM 2 edge A", "IM 2 edge B with IM 3 edge D"]
    expect bo.send(Server.asking.mine()).map(request => request.reason) == ["Same clay"]
  })
}

test "a mistaken request is refused, with the reason" with scenarios {
  play(() => {
    (_, ann) = (open_desk(2), joined("ann"))
    ask(ann, "1C", "2A")
    expect ask(ann, "2A", "1C") fails e and e.message == "You've already asked for this test."
    expect ask(ann, "1A", "1C") fails e and e.message == "Choose two different fragments."
    for missing in ["2Z", "9A"] {
      expect ask(ann, "1A", missing) fails e and e.message.contains("no longer in the catalog")
    }
  })
}

test "withdrawing takes back only one's own request" with scenarios {
  play(() => {
    (_, ann, bo, cy) = (open_desk(2), joined("ann"), joined("bo"), joined("cy"))
    ask(ann, "1C", "2A")
    ask(bo, "1C", "2A")
    for scholar in [copy ann, cy] { scholar.send(Server.asking.withdraw(pair_of("1C", "2A"))) }
    expect titles(ann).is_empty() and titles(bo).size == 1
  })
}

test "a request that's sent again after the server is killed is saved once" with scenarios {
  play(() => {
    (_, ann) = (open_desk(2), joined("ann"))
    same_call = ann.with_header("idempotency-key", "k1")
    ask(same_call, "1C", "2A")
    kill()
    start([])
    ask(same_call, "1C", "2A")
    expect titles(ann).size == 1
  })
}
