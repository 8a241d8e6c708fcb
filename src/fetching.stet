// The pieces to fetch. Joined pieces leave the store together, so naming one brings its group.
import server/backend { Staff }
import ../share/fragments { FragmentId }
import ../share/pairs { Pair }
import ../share/places { NamedPlace }
import ./access
import ./grouping
import ./naming
import ./state { State }

// A fragment to bring from the store. Those with the same `group_id` are joined, and are listed
// together.
pub data Fetch {
  key id: FragmentId,
  number: Text,
  shelf: Text,
  is_fragile: Bool,
  group_id: FragmentId,
  place: NamedPlace,
}

pub fn fetch_list(staff: Staff, db: State, named: [FragmentId]) -> List<Fetch> {
  claim if db.is_valid() {
    succeeds == every id in named { db.fragments.has(id) }
  }

  claim if succeeds and db.is_valid() { has_no_surprise(db, result) }
  claim if succeeds and db.is_valid() {
    every id: FragmentId {
      fetches(result, id) == any start in named { grouping.are_linked(db, start, id) }
    }
  }

  lifted = lifted_with(db, named)
  to_fetch = lifted.map(it => fetch(staff, db, it.id, it.group_id))
  prove every id: FragmentId {
    fetches(to_fetch, id) == any it in lifted { it.id == id }
  }

  prove every join: Pair {
    every start in named {
      if db.is_joined(join) {
        grouping.are_linked(db, start, join.first.fragment)
          == grouping.are_linked(db, start, join.second.fragment)
      }
    }
  }

  to_fetch
}

pub fn fetch(staff: Staff, db: State, id: FragmentId, group_id: FragmentId) -> Fetch {
  claim succeeds == db.fragments.has(id)
  claim if succeeds { result.id == id and is_true_of_piece(db, result) }

  fragment = access.fragment(db, id)
  (number, is_fragile) = (fragment.details.number, fragment.details.is_fragile)
  place = naming.place(staff, db, id)
  Fetch { id, number, shelf: access.shelf(staff, fragment), is_fragile, group_id, place }
}

pub data Lifted { id: FragmentId, group_id: FragmentId }

// Gives each fragment's whole group in turn.
pub fn lifted_with(db: State, named: [FragmentId]) -> List<Lifted> {
  claim if db.is_valid() {
    succeeds == every id in named { db.fragments.has(id) }
  }

  claim if succeeds and db.is_valid() {
    every it in result { db.fragments.has(it.id) }
  }

  claim if succeeds and db.is_valid() {
    every id: FragmentId {
      (any it in result { it.id == id })
        == any start in named { grouping.are_linked(db, start, id) }
    }
  }

  groups = grouping.groups_of(db, named)
  var lifted = List<Lifted>()
  for done, group in groups {
    invariant every id: FragmentId {
      (any it in lifted { it.id == id }) == any i in 0..done { groups[i].has(id) }
    }

    lifted.append(group.pieces.map(piece => Lifted { id: piece.id, group_id: group.id() }))
  }

  lifted
}

// Whoever lifts a fragment lifts every piece that a chain of joins leads to.
pub spec fn is_lifted_for(db: State, test: Pair, id: FragmentId) -> Bool {
  grouping.are_linked(db, test.first.fragment, id)
    or grouping.are_linked(db, test.second.fragment, id)
}

// Whatever is joined to a piece to fetch is one too, and each is truly described.
pub spec fn has_no_surprise(db: State, to_fetch: [Fetch]) -> Bool {
  (every it in to_fetch { is_true_of_piece(db, it) }) and every join: Pair {
    if db.is_joined(join) {
      fetches(to_fetch, join.first.fragment) == fetches(to_fetch, join.second.fragment)
    }
  }
}

spec fn is_true_of_piece(db: State, shown: Fetch) -> Bool {
  shown.is_fragile == is_cataloged_fragile(db, shown.id)
    and shown.place.bench?.id == db.place(shown.id).holder
    and shown.place.trips == db.place(shown.id).trips
    and shown.place.move_count == db.place(shown.id).move_count
}

pub spec fn fetches(to_fetch: [Fetch], id: FragmentId) -> Bool {
  any it in to_fetch { it.id == id }
}

pub spec fn is_cataloged_fragile(db: State, id: FragmentId) -> Bool {
  db.fragments.row(id) is some(saved) and saved.details.is_fragile
}
