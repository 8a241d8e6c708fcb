import server/scenarios
import ./main { play }
import ./trays
import ./helpers/accounts { joined }
import ./helpers/decisions { decide, make_join, open_test }
import ./helpers/desks { open_desk }
import ./helpers/requests { ask }

test "the same pair in either order is one test, with its askers in turn" with scenarios {
  play(() => {
    (zainab, ann, bo) = (open_desk(3), joined("ann"), joined("bo"))
    ask(bo, "2A-1C")
    ask(ann, "1C-2A")
    for test in ["1C-3A", "2A-3C", "2A-3B"] { ask(ann, test) }
    decide(zainab, "2A-3B", :mismatch)

    card = open_test(zainab, "2A-1C").card
    expect card.askers.map(asker => asker.name) == ["bo", "ann"] and card.rival_count == 2
    expect zainab.send(Server.trays.waiting_count()) == 3
  })
}

test "undoing a join isn't said to restore a request that another join rules out" with scenarios {
  play(() => {
    (zainab, ann) = (open_desk(4), joined("ann"))
    make_join(zainab, ann, "1C-2A")
    make_join(zainab, ann, "3C-4A")
    ask(ann, "1C-4A")
    ask(ann, "1C-3A")
    expect open_test(zainab, "1C-2A").card.rival_count == 1
  })
}
