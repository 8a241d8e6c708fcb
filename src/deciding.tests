import server/scenarios
import ../share/entries { Labels }
import ./main { play }
import ./moving
import ./helpers/accounts { joined }
import ./helpers/catalog_entries { relabel }
import ./helpers/decisions { decide, make_join, never_shifted, seen_now, take_back, write_note }
import ./helpers/desks { Desk, busy_desk, desk_with_tray_out, open_desk }
import ./helpers/moves { holders, move_counts, seen_for, take_out_now }
import ./helpers/races { race }
import ./helpers/requests { ask, request_for, statuses, withdraw_from }
import ./helpers/shorthand { pair_of }

test "a join rules out the other requests for its edges, and undoing it restores them"
    with scenarios {
  play(() => {
    (zainab, ann) = (open_desk(3), joined("ann"))
    tests = ["1C-2A", "1C-3A", "2A-3C", "2A-3D", "1C-3B", "1B-2D"]
    for test in tests { ask(ann, test) }
    decide(zainab, "2A-3D", :uncertain)
    decide(zainab, "1C-3B", :mismatch)

    decide(zainab, "1C-2A", :join)
    expect statuses(ann, tests)
      == [:joined, :ruled_out, :ruled_out, :ruled_out, :mismatch, :waiting]
    expect decide(zainab, "1C-3A", :join) fails e and e.message.contains("ruled out")

    take_back(zainab, "1C-2A")
    expect statuses(ann, tests) == [:waiting, :waiting, :waiting, :uncertain, :mismatch, :waiting]
  })
}

test "a request that two joins rule out only comes back when both are undone" with scenarios {
  play(() => {
    (zainab, ann) = (open_desk(4), joined("ann"))
    make_join(zainab, ann, "1C-2A")
    make_join(zainab, ann, "3C-4A")
    ask(ann, "1C-4A")
    expect request_for(ann, "1C-4A").blockers.size == 2
    take_back(zainab, "1C-2A")
    expect request_for(ann, "1C-4A").blockers.map(join => join.test.pair) == [pair_of("3C-4A")]
    take_back(zainab, "3C-4A")
    expect request_for(ann, "1C-4A").status is :waiting
  })
}

test "a join is credited to the first asker who is still in line" with scenarios {
  play(() => {
    (zainab, ann, bo, cy) = (open_desk(2), joined("ann"), joined("bo"), joined("cy"))
    ask(cy, "1C-2A")
    ask(bo, "2A-1C")
    ask(ann, "1C-2A")
    withdraw_from(cy, "1C-2A")
    ask(cy, "1C-2A")

    decide(zainab, "1C-2A", :join)
    expect request_for(bo, "1C-2A").credit is some(:own)
    for later in [ann, cy] {
      expect request_for(later, "1C-2A").credit == some(:other("bo"))
    }
  })
}

test "once a test has a result, nobody is added to its askers or taken off" with scenarios {
  verdict = each(Verdict.all)
  play(() => {
    (zainab, ann, bo) = (open_desk(2), joined("ann"), joined("bo"))
    ask(ann, "1C-2A")
    decide(zainab, "1C-2A", verdict)
    expect ask(bo, "1C-2A") fails e and e.message.contains("already been tried")
    expect withdraw_from(ann, "1C-2A") fails e and e.message.contains("can't be withdrawn")
  })
}

test "a mistaken decision is refused, with the reason" with scenarios {
  play(() => {
    (zainab, ann) = (open_desk(2), joined("ann"))
    expect decide(zainab, "1C-2A", :join) fails e and e.message.contains("withdrawn")
    ask(ann, "1C-2A")
    expect take_back(zainab, "1C-2A") fails e and e.message.contains("no result to undo")
    decide(zainab, "1C-2A", :uncertain)
    decide(zainab, "1C-2A", :mismatch)
    expect decide(zainab, "1C-2A", :join) fails e and e.message.contains("Undo that first")

    seen = seen_now(zainab, "1C-2A")
    expect zainab.send(Server.deciding.undo(seen, " ")) fails e and e.field == "reason"
    expect ann.send(Server.deciding.undo(seen, "Mine!")) fails e and e.kind is :forbidden
    expect ann.send(Server.deciding.record(seen, never_shifted, :join, "")) fails e
      and e.kind is :forbidden
  })
}

test "a late undo doesn't remove a newer join of the same pair" with scenarios {
  play(() => {
    (zainab, ann) = (open_desk(2), joined("ann"))
    ask(ann, "1C-2A")
    decide(zainab, "1C-2A", :join)
    late = Server.deciding.undo(seen_now(zainab, "1C-2A"), "Doubtful")
    take_back(zainab, "1C-2A")
    decide(zainab, "1C-2A", :join)
    expect zainab.send(late) fails e and e.code == "changed_elsewhere"
  })
}

test "of three joins for one edge that are recorded at once, exactly one is saved" with scenarios {
  play(() => {
    (zainab, ann) = (open_desk(4), joined("ann"))
    tests = ["1C-2A", "1C-3A", "1C-4A"]
    for test in tests { ask(ann, test) }
    joins = tests.map(it => Server.deciding.record(seen_now(zainab, it), never_shifted, :join, ""))
    race(joins.map(it => zainab.new_call(it)), saved => {
      expect saved.count(it => it) == 1
      expect statuses(ann, tests).count(status => status is :ruled_out) == 2
    })
  })
}

test "a join is saved once, even if the server crashes or its disk fails" with scenarios {
  play(() => {
    (zainab, ann) = (open_desk(2), joined("ann"))
    ask(ann, "1C-2A")
    same_call = zainab.with_header("idempotency-key", "k1")
    joining = Server.deciding.record(seen_now(zainab, "1C-2A"), never_shifted, :join, "")
    _ = simulate(() => same_call.post_call(joining))
    same_call.send(joining)
    expect seen_now(zainab, "1C-2A").value.revision == 1
  })
}

// ## Places

test "a join needs both fragments in one place, and the refusal says where each is" with scenarios {
  play(() => {
    Desk { zainab, omar, ann } = desk_with_tray_out()
    refusal = "A join needs both fragments in one place, but IM 5 is with zainab and IM 6 is"
    expect decide(zainab, "5B-6D", :join) fails e and e.message == "{refusal} in the store."
    take_out_now(omar, :group(6))
    expect decide(omar, "5B-6D", :join) fails e and e.message == "{refusal} with omar."

    // It needn't be the recorder's own bench, and it may be the store.
    decide(omar, "1C-4A", :join)
    make_join(omar, ann, "7A-8C")
    expect holders(omar) == "zzzzzo--" and move_counts(omar) == "11111100"
  })
}

test "other results, notes, undoings and corrections take no notice of places" with scenarios {
  verdict = each(Verdict.mismatch, :uncertain)
  play(() => {
    Desk { omar, .. } = desk_with_tray_out()
    decide(omar, "5B-6D", verdict)
    write_note(omar, "5B-6D", "Flaking")
    take_back(omar, "5B-6D")
    take_back(omar, "4B-5D")
    _ = relabel(omar, 5, Labels { top: "A E", right: "B", left: "D" })
    expect holders(omar) == "zzzzz---" and move_counts(omar) == "11111000"
  })
}

test "of a join and a move of one of its pieces that are sent at once, exactly one is saved"
    with scenarios {
  play(() => {
    Desk { zainab, omar, .. } = busy_desk()
    joining = Server.deciding.record(seen_now(zainab, "5B-6D"), never_shifted, :join, "")
    taking = Server.moving.take_out(:group(6), seen_for(omar, :group(6)))
    race([zainab.new_call(joining), omar.new_call(taking)], saved => {
      expect saved[0] != saved[1]
      expect holders(omar) == if saved[0] { "--------" } else { "-----o--" }
    })
  })
}
