// Catalogers take pieces out to their benches, take them over, and put them back.
import calls
import server/backend { Staff, Tx }
import ../share/fragments { FragmentId }
import ../share/pairs { Pair, fragments_of }
import ../share/places { Errand, SeenPiece }
import ./fetching { is_lifted_for }
import ./gathering
import ./grouping
import ./state { Holder, State }

// allow(mass-assignment): the errand only finds rows.
export mutation take_out(
  staff: Staff,
  edit db: State,
  edit tx: Tx,
  errand: Errand,
  seen: List<SeenPiece>,
) {
  spec before = old db
  claim if before.is_valid() {
    succeeds
      == (is_as_seen(before, errand, seen) and every it in seen {
        before.place(it.id).holder is none or before.place(it.id).holder == tx.user_id
      })
  }

  claim if succeeds { has_brought(db, before, seen, tx.user_id) }

  ids = pieces_for(staff, db, errand)
  for id in ids {
    if db.place_of(staff, id).holder is some(holder) and holder != tx.user_id {
      fail calls.invalid("Nothing was taken out, because {db.say_where(staff, id)}.")
    }
  }

  check_seen(staff, db, ids, seen)
  db.move(tx, ids, tx.user_id)
}

export mutation take_over(
  staff: Staff,
  edit db: State,
  edit tx: Tx,
  fragment: FragmentId,
  seen: List<SeenPiece>,
) {
  spec before = old db
  claim if before.is_valid() {
    succeeds
      == (is_as_seen(before, :group(fragment), seen)
        and before.place(fragment).holder is some(holder)
        and holder != tx.user_id)
  }

  claim if succeeds { has_brought(db, before, seen, tx.user_id) }

  ids = pieces_for(staff, db, :group(fragment))
  check_seen(staff, db, ids, seen)
  holder = db.place_of(staff, fragment).holder
  if holder is none or holder == tx.user_id {
    fail calls.invalid("That group isn't on a colleague's bench.")
  }

  db.move(tx, ids, tx.user_id)
}

// `told_waiting` is how many tests the page said were waiting for the group. It only asks first if
// there are some, so a request that it hasn't heard of has to stop the move.
export mutation put_back(
  staff: Staff,
  edit db: State,
  edit tx: Tx,
  fragment: FragmentId,
  seen: List<SeenPiece>,
  told_waiting: Size,
) {
  spec before = old db
  claim if succeeds and before.is_valid() { is_as_seen(before, :group(fragment), seen) }
  claim if succeeds { has_brought(db, before, seen, none) }

  // A piece that a waiting test needs never goes back unasked.
  spec is_needed = any it in seen {
    any pair: Pair { before.is_waiting(pair) and pair.names(it.id) }
  }

  claim if before.is_valid() and told_waiting == 0 {
    succeeds
      == (is_as_seen(before, :group(fragment), seen)
        and before.place(fragment).holder is not none
        and not is_needed)
  }

  group = grouping.group_of(db, fragment)
  ids = group.pieces.map(piece => piece.id)
  check_seen(staff, db, ids, seen)
  if db.place_of(staff, fragment).holder is none {
    fail calls.invalid("That group is in the store already.")
  }

  tests = gathering.waiting_for(staff, db, group)
  prove every id: FragmentId { shows(seen, id) == group.has(id) }
  prove every pair: Pair {
    gathering.involves(pair, group)
      == (shows(seen, pair.first.fragment) or shows(seen, pair.second.fragment))
  }

  prove if db.is_valid() {
    every pair: Pair {
      tests.has(pair) == (db.is_waiting(pair) and any it in seen { pair.names(it.id) })
    }
  }

  if tests.size > told_waiting {
    prove tests.has(tests.keys()[0])
    waiting = tests.size.with_noun("test is", "tests are")
    fail calls.invalid("Nothing was put back, because {waiting} now waiting for this group.")
  }

  db.move(tx, ids, none)
}

// The pieces that a move is of. For a tray or a test, those are its pieces to fetch.
fn pieces_for(staff: Staff, db: State, errand: Errand) -> List<FragmentId> {
  claim if db.is_valid() { succeeds == is_cataloged(db, errand) }
  claim if succeeds and db.is_valid() {
    every id: FragmentId { result.has(id) == is_wanted(db, errand, id) }
  }

  claim if succeeds and db.is_valid() {
    every id in result { db.fragments.has(id) }
  }

  // No join leads out of them.
  claim if succeeds and db.is_valid() {
    every join: Pair {
      if db.is_joined(join) {
        result.has(join.first.fragment) == result.has(join.second.fragment)
      }
    }
  }

  named: List<FragmentId> = match errand {
    :tray(id) => named_on_tray(staff, db, id)
    :test(pair) => fragments_of(pair)
    :group(id) => [id]
  }

  fetching.lifted_with(db, named).map(it => it.id)
}

fn named_on_tray(staff: Staff, db: State, own: FragmentId) -> List<FragmentId> {
  claim if db.is_valid() { succeeds == db.fragments.has(own) }
  claim if succeeds and db.is_valid() {
    every id in result { db.fragments.has(id) }
  }

  claim if succeeds and db.is_valid() {
    every id: FragmentId {
      (any start in result { grouping.are_linked(db, start, id) }) == is_wanted(db, :tray(own), id)
    }
  }

  found = gathering.tray_for(grouping.group_of(db, own), db.waiting(staff))
  prove if db.is_valid() {
    gathering.is_in_catalog(db, found) and gathering.has_its_tests(db, found)
  }

  prove if db.is_valid() {
    every id: FragmentId { found.group.has(id) == grouping.are_linked(db, own, id) }
  }

  prove if db.is_valid() {
    every pair: Pair {
      gathering.involves(pair, found.group) == is_lifted_for(db, pair, own)
    }
  }

  prove if db.is_valid() {
    every id: FragmentId {
      every start: FragmentId {
        if gathering.is_needed(found, start) and grouping.are_linked(db, start, id) {
          is_wanted(db, :tray(own), id)
        }
      }
    }
  }

  gathering.fragments_on(found)
}

// The order doesn't matter, since a join between two of a tray's pieces may change that.
fn check_seen(staff: Staff, db: State, ids: [FragmentId], seen: [SeenPiece]) {
  claim succeeds
    == (have_stayed(db, seen) and every id: FragmentId { shows(seen, id) == ids.has(id) })

  is_same = Set.of(seen.map(it => it.id)) == Set.of(ids)
    and seen.all(it => db.place_of(staff, it.id).move_count == it.move_count)
  if not is_same {
    fail calls.invalid(
      "Nothing was moved, because these pieces or their places have changed since you saw them."
    )
  }
}

// The screen showed just the pieces that the move is of, and none has moved since.
spec fn is_as_seen(db: State, errand: Errand, seen: [SeenPiece]) -> Bool {
  is_cataloged(db, errand)
    and have_stayed(db, seen)
    and every id: FragmentId { shows(seen, id) == is_wanted(db, errand, id) }
}

spec fn is_cataloged(db: State, errand: Errand) -> Bool {
  match errand {
    :tray(id) | :group(id) => db.fragments.has(id)
    :test(pair) => db.fragments.has(pair.first.fragment) and db.fragments.has(pair.second.fragment)
  }
}

spec fn is_wanted(db: State, errand: Errand, id: FragmentId) -> Bool {
  match errand {
    :tray(own) => grouping.are_linked(db, own, id) or any pair: Pair {
      db.is_waiting(pair) and is_lifted_for(db, pair, own) and is_lifted_for(db, pair, id)
    }
    :test(pair) => is_lifted_for(db, pair, id)
    :group(own) => grouping.are_linked(db, own, id)
  }
}

spec fn have_stayed(db: State, seen: [SeenPiece]) -> Bool {
  every it in seen { db.place(it.id).move_count == it.move_count }
}

spec fn shows(seen: [SeenPiece], id: FragmentId) -> Bool {
  any it in seen { it.id == id }
}

// Just these pieces have moved, and just those that left the store have made a trip.
spec fn has_brought(db: State, before: State, seen: [SeenPiece], to: Holder) -> Bool {
  db.differs_only_in_places(before) and every id: FragmentId {
    (was, now) = (before.place(id), db.place(id))
    if shows(seen, id) and was.holder != to {
      now.holder == to and now.trips == was.trips + if was.holder is none { 1 } else { 0 }
    } else {
      now == was
    }
  }
}
