// Gathers waiting tests onto trays. A tray is a group with every waiting test that involves it, so
// that they can be tried together.
part proofs/gathering

import server/backend { Staff }
import ../share/fragments { FragmentId }
import ../share/groups { Group, Piece }
import ../share/pairs { Edge, Pair, fragments_of }
import ./grouping
import ./state { State }

pub data Tray { group: Group, tests: List<Pair> }

pub spec fn involves(pair: Pair, group: Group) -> Bool {
  any piece in group.pieces {
    piece.id == pair.first.fragment or piece.id == pair.second.fragment
  }
}

// It has every one of these tests that involves its group, and no other.
pub spec fn Tray.is_full(self, waiting: [Pair]) -> Bool {
  @tests == waiting.filter(pair => involves(pair, @group))
}

pub fn tray_for(group: Group, waiting: [Pair]) -> Tray {
  claim result.group == group and result.is_full(waiting)

  tests = waiting.filter(pair => group.has(pair.first.fragment) or group.has(pair.second.fragment))
  Tray { group, tests }
}

pub spec fn has_its_tests(db: State, tray: Tray) -> Bool {
  every pair: Pair {
    tray.tests.has(pair) == (db.is_waiting(pair) and involves(pair, tray.group))
  }
}

pub spec fn is_in_catalog(db: State, tray: Tray) -> Bool {
  every id: FragmentId {
    if is_needed(tray, id) { db.fragments.has(id) }
  }
}

pub spec fn is_needed(tray: Tray, id: FragmentId) -> Bool {
  tray.group.has(id)
    or any pair in tray.tests { pair.first.fragment == id or pair.second.fragment == id }
}

// The group's own fragments come first.
pub fn fragments_on(tray: Tray) -> List<FragmentId> {
  claim every id: FragmentId { result.has(id) == is_needed(tray, id) }

  Set.of(tray.group.pieces.map(piece => piece.id) + tray.tests.flat_map(fragments_of)).keys()
}

// The same tests as on the group's tray, found by its edges. That suits a bench of many groups.
pub fn waiting_for(staff: Staff, db: State, group: Group) -> Set<Pair> {
  claim if db.is_valid() and grouping.is_group(db, group) {
    every pair: Pair {
      result.has(pair) == (db.is_waiting(pair) and involves(pair, group))
    }
  }

  asked = group.pieces.flat_map(piece => asked_about(staff, db, piece))
  prove if db.is_valid() and grouping.is_group(db, group) {
    every pair: Pair {
      asked.has(pair) == (not db.line(pair).is_empty() and involves(pair, group))
    }
  }

  Set.of(asked.filter(pair => db.status(pair) is :waiting))
}

fn asked_about(staff: Staff, db: State, piece: Piece) -> List<Pair> {
  claim if db.is_valid() and db.fragments.row(piece.id)?.edges == piece.edges {
    every pair: Pair {
      result.has(pair) == (not db.line(pair).is_empty() and pair.names(piece.id))
    }
  }

  piece.edges.flat_map(it => db.pairs_naming(staff, Edge { fragment: piece.id, label: it.label }))
}

// Gives the fullest first. A test between two groups is on both of their trays, so a tray is left
// out if it has nothing but tests that are on one fuller tray.
pub fn worth_listing(db: State, waiting: [Pair]) -> List<Tray> {
  spec is_sound = db.is_valid()
    and every pair in waiting { db.lists(pair.first) and db.lists(pair.second) }
  claim if is_sound { succeeds }
  claim if succeeds and is_sound {
    every tray in result { grouping.is_group(db, tray.group) and tray.is_full(waiting) }
  }

  // Leaving a tray out never hides a test.
  claim if succeeds and is_sound {
    every pair in waiting {
      any tray in result { tray.tests.has(pair) }
    }
  }

  groups = grouping.groups_of(db, waiting.flat_map(fragments_of))
  tray_of = positions(groups)

  var trays = groups.map(group => Tray { group, tests: [] })
  var partners = groups.map(_ => Set<Size>())
  for done, pair in waiting {
    invariant trays.size == groups.size and partners.size == groups.size
    invariant every i, tray in trays { tray.group == groups[i] }
    invariant if is_sound {
      every tray in trays { tray.is_full(waiting[..done]) }
    }

    invariant every k in 0..done { are_partners(tray_of, partners, waiting[k]) }

    [one, other] = fragments_of(pair).map(id => tray_of.get(id) else never) else never
    prove tray_of.get(pair.first.fragment) == one and tray_of.get(pair.second.fragment) == other
    prove if is_sound {
      every i, group in groups { involves(pair, group) == (i == one or i == other) }
    }

    trays[one].tests.push(pair)
    if other != one { trays[other].tests.push(pair) }
    partners[one].add(other)
    partners[other].add(one)
  }

  var listed = List<Tray>()
  for position, tray in trays {
    invariant every it in listed { trays.has(it) }
    invariant every i in 0..position { listed.has(trays[i]) or is_left_out(trays, partners, i) }

    is_covered = partners[position].keys() is [only] and trays[only].rank() < tray.rank()
    if not is_covered { listed.push(tray) }
  }

  // A test is on the trays at both of its ends, and they can't each be left out for the other.
  prove if is_sound {
    every pair in waiting {
      tray_of.get(pair.first.fragment) is some(one)
        and tray_of.get(pair.second.fragment) is some(other)
        and trays[one].tests.has(pair)
        and trays[other].tests.has(pair)
        and (listed.has(trays[one]) or listed.has(trays[other]))
    }
  }

  listed.sorted_by(tray => tray.rank())
}

// Says which of the groups each fragment is in.
fn positions(groups: [Group]) -> Map<FragmentId, Size> {
  claim every id, position in result { position < groups.size and groups[position].has(id) }
  claim every group in groups {
    every piece in group.pieces { result.has(piece.id) }
  }

  var found = Map<FragmentId, Size>()
  for position, group in groups {
    for piece in group.pieces { found[piece.id] = position }
  }

  found
}

// The lowest is listed first. No two trays have the same.
fn Tray.rank(self) -> (Int, Int, Int) { (-@tests.size, -@group.pieces.size, @group.id()) }
