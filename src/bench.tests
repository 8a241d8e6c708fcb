import server/scenarios { TestClient }
import ./account { joined }
import ./asking { ask, pair_of }
import ./cataloging { open_desk }
import ./deciding { decide, make_join }
import ./main { play }

fn listed(cataloger: TestClient) -> List<Text> {
  cataloger.send(Server.bench.list(50)).trays.map(it => "{it.group.title()}: {it.test_count}")
}

fn on_tray(cataloger: TestClient, fragment: FragmentId) -> List<Text> {
  cataloger.send(Server.bench.tray(fragment)).tests.map(it => it.test.title())
}

test "a tray gathers the waiting tests of every piece in its group" with scenarios {
  play(() => {
    (zainab, ann) = (open_desk(7), joined("ann"))
    make_join(zainab, ann, "2B", "3D")
    for (one, other) in [
      ("3C", "4A"), ("1C", "2A"), ("2C", "3A"), ("2B", "5D"), ("6B", "7D"), ("3B", "5A"),
    ] {
      ask(ann, one, other)
    }

    decide(zainab, "3B", "5A", :uncertain)
    expect listed(zainab) == ["IM 2 + IM 3: 3", "IM 6: 1"]
    expect on_tray(zainab, 3) == on_tray(zainab, 2)
    expect on_tray(zainab, 3) == [
      "IM 2 edge A with IM 1 edge C",
      "IM 2 edge C with IM 3 edge A",
      "IM 3 edge C with IM 4 edge A",
    ]
    expect zainab.send(Server.bench.tray(3)).to_fetch.map(it => it.id) == [2, 3, 1, 4]
  })
}

test "a join brings the new piece's tests onto the tray" with scenarios {
  play(() => {
    (zainab, ann) = (open_desk(4), joined("ann"))
    for (one, other) in [("1B", "2D"), ("2B", "3D"), ("3B", "4D")] { ask(ann, one, other) }
    expect listed(zainab) == ["IM 2: 2", "IM 3: 2"]
    decide(zainab, "1B", "2D", :join)
    expect on_tray(zainab, 1) == ["IM 2 edge B with IM 3 edge D"]
    expect listed(zainab) == ["IM 3: 2"]
  })
}

test "the same pair in either order is one test, with its askers in turn" with scenarios {
  play(() => {
    (zainab, ann, bo) = (open_desk(3), joined("ann"), joined("bo"))
    ask(bo, "2A", "1C")
    ask(ann, "1C", "2A")
    for (one, other) in [("1C", "3A"), ("2A", "3C"), ("2A", "3B")] { ask(ann, one, other) }
    decide(zainab, "2A", "3B", :mismatch)

    found = zainab.send(Server.bench.test(pair_of("1C", "2A"))).test
    expect found.askers.map(asker => asker.name) == ["bo", "ann"] and found.rival_count == 2
    expect zainab.send(Server.bench.waiting_count()) == 3
  })
}
