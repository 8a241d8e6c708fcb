// Finds the groups that the joins make. They aren't saved, so undoing a join splits its group, or
// leaves it whole if the pieces form a ring.
part proofs/grouping

import ../share/fragments { BrokenEdge, FragmentId }
import ../share/groups { Group, Piece }
import ../share/pairs { Edge, Pair }
import ./access
import ./state { State }

// A group has every fragment that a chain of joins leads to, and no other.
pub spec fn is_group(db: State, group: Group) -> Bool {
  is_whole(db, group)
    and (every piece in group.pieces { is_as_cataloged(db, piece) })
    and every piece in group.pieces { are_linked(db, group.pieces[0].id, piece.id) }
}

// No join leads out of these pieces.
pub spec fn is_whole(db: State, group: Group) -> Bool {
  every pair: Pair {
    if db.is_joined(pair) {
      group.has(pair.first.fragment) == group.has(pair.second.fragment)
    }
  }
}

// The two can't be parted without breaking a join.
pub spec fn are_linked(db: State, one: FragmentId, other: FragmentId) -> Bool {
  every some_pieces: Group {
    if is_whole(db, some_pieces) { some_pieces.has(one) == some_pieces.has(other) }
  }
}

// Each is a group, and no fragment is in two of them.
pub spec fn are_groups_apart(db: State, groups: [Group]) -> Bool {
  (every group in groups { is_group(db, group) }) and every i, one in groups {
    every j, other in groups {
      every id: FragmentId {
        if one.has(id) and other.has(id) { i == j }
      }
    }
  }
}

spec fn are_all_for(groups: [Group], ids: [FragmentId]) -> Bool {
  every group in groups {
    any id in ids { group.has(id) }
  }
}

spec fn is_as_cataloged(db: State, piece: Piece) -> Bool {
  db.fragments.row(piece.id) is some(saved)
    and piece.number == saved.details.number
    and piece.edges == saved.edges
}

pub fn group_of(db: State, start: FragmentId) -> Group {
  claim if db.is_valid() { succeeds == db.fragments.has(start) }
  claim if succeeds and db.is_valid() { result.has(start) and is_group(db, result) }

  // It has each piece once, and just the joins that stand between them.
  claim if succeeds {
    every id: FragmentId { result.pieces.count(piece => piece.id == id) <= 1 }
  }

  claim if succeeds and db.is_valid() {
    every pair: Pair {
      result.joins.has(pair) == (db.is_joined(pair) and result.has(pair.first.fragment))
    }
  }

  var pieces = List<Piece>(), joins = Set<Pair>()
  var seen = Set.of([start]), to_visit: List<FragmentId> = [start]
  while to_visit.pop() is some(id) {
    invariant is_search_from(db, start, seen, joins) and has_each_once(seen, pieces, to_visit)
    invariant if pieces.is_empty() { to_visit == [start] } else { db.fragments.has(start) }
    invariant every piece in pieces {
      is_as_cataloged(db, piece) and has_joins_at(db, joins, piece.id, piece.edges)
    }

    fragment = access.fragment(db, id)
    spec earlier = pieces
    spec edges = fragment.edges
    pieces.push(Piece { id, number: fragment.details.number, edges: fragment.edges })
    for done, broken in fragment.edges {
      invariant is_search_from(db, start, seen, joins) and has_each_once(seen, pieces, to_visit)
      invariant every piece in earlier { has_joins_at(db, joins, piece.id, piece.edges) }
      invariant seen.has(id) and has_joins_at(db, joins, id, edges[..done])

      join = db.join_at(Edge { fragment: id, label: broken.label }) else continue
      joins.add(join)
      neighbor = join.across_from(id).fragment
      if not seen.has(neighbor) {
        seen.add(neighbor)
        to_visit.push(neighbor)
      }
    }
  }

  proof finished_search_missed_no_join(db, seen, pieces, joins)
  pieces.sort_by(piece => piece.id)
  prove every id: FragmentId {
    seen.has(id) == any piece in pieces { piece.id == id }
  }

  Group { pieces, joins: joins.keys().sorted() }
}

// Returns each group that has any of these fragments, once.
pub fn groups_of(db: State, ids: [FragmentId]) -> List<Group> {
  claim if db.is_valid() {
    succeeds == every id in ids { db.fragments.has(id) }
  }

  claim if succeeds and db.is_valid() { are_groups_apart(db, result) and are_all_for(result, ids) }
  claim if succeeds and db.is_valid() {
    every id in ids {
      any group in result { group.has(id) }
    }
  }

  var groups = List<Group>(), seen = Set<FragmentId>()
  for done, id in ids {
    invariant has_pieces_of(db, seen, groups)
    invariant if db.is_valid() { are_groups_apart(db, groups) and are_all_for(groups, ids) }
    invariant if db.is_valid() {
      every i in 0..done { seen.has(ids[i]) }
    }

    if seen.has(id) { continue }
    group = group_of(db, id)
    spec seen_before = seen
    for at, piece in group.pieces {
      invariant every it: FragmentId {
        seen.has(it) == (seen_before.has(it) or any i in 0..at { group.pieces[i].id == it })
      }

      seen.add(piece.id)
    }

    prove every it: FragmentId { seen.has(it) == (seen_before.has(it) or group.has(it)) }
    groups.push(group)
  }

  groups
}
