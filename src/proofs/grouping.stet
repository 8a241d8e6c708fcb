// What stays true while `group_of` and `groups_of` search.
part of grouping

// All that it has seen is linked to the start, by joins that stand.
spec fn is_search_from(
  db: State,
  start: FragmentId,
  seen: Set<FragmentId>,
  joins: Set<Pair>,
) -> Bool {
  seen.has(start)
    and (every id: FragmentId {
      if seen.has(id) { are_linked(db, start, id) }
    })
    and (every id: FragmentId {
      if seen.has(id) and db.is_valid() and db.fragments.has(start) { db.fragments.has(id) }
    })
    and every pair: Pair {
      if joins.has(pair) {
        db.is_joined(pair) and seen.has(pair.first.fragment) and seen.has(pair.second.fragment)
      }
    }
}

// A fragment that has been seen is either a piece or still to visit, and only once.
spec fn has_each_once(seen: Set<FragmentId>, pieces: [Piece], to_visit: [FragmentId]) -> Bool {
  every id: FragmentId {
    pieces.count(piece => piece.id == id) + to_visit.count_of(id)
      == if seen.has(id) { 1 } else { 0 }
  }
}

// No join at these edges has been missed.
spec fn has_joins_at(db: State, joins: Set<Pair>, id: FragmentId, edges: [BrokenEdge]) -> Bool {
  every broken in edges {
    every pair: Pair {
      if db.is_valid()
          and db.is_joined(pair)
          and pair.has(Edge { fragment: id, label: broken.label }) {
        joins.has(pair)
      }
    }
  }
}

proof fn finished_search_missed_no_join(
  db: State,
  seen: Set<FragmentId>,
  pieces: [Piece],
  joins: Set<Pair>,
) {
  require has_each_once(seen, pieces, [])
  require every piece in pieces {
    is_as_cataloged(db, piece) and has_joins_at(db, joins, piece.id, piece.edges)
  }

  claim every id: FragmentId {
    seen.has(id) == any piece in pieces { piece.id == id }
  }

  claim every pair: Pair {
    if db.is_valid()
        and db.is_joined(pair)
        and (seen.has(pair.first.fragment) or seen.has(pair.second.fragment)) {
      joins.has(pair)
    }
  }

  prove every id: FragmentId {
    seen.has(id) == any piece in pieces { piece.id == id }
  }

  prove every pair: Pair {
    if db.is_valid() and db.is_joined(pair) { db.lists(pair.first) and db.lists(pair.second) }
  }
}

// `groups_of` has seen just the pieces of the groups that it has found.
spec fn has_pieces_of(db: State, seen: Set<FragmentId>, groups: [Group]) -> Bool {
  (every id: FragmentId {
    seen.has(id) == any group in groups { group.has(id) }
  })
    and every id: FragmentId {
      if seen.has(id) and db.is_valid() { db.fragments.has(id) }
    }
}

// The pieces that share this one's place have no join to any other, so they're the whole group.
pub proof fn group_is_in_one_place(db: State, group: Group) {
  require db.is_valid() and is_group(db, group)
  claim every id: FragmentId {
    if group.has(id) { db.place(id).holder == db.place(group.id()).holder }
  }

  pieces = group.pieces.filter(piece => db.place(piece.id).holder == db.place(group.id()).holder)
  prove pieces.has(group.pieces[0])
  alike = Group { pieces, joins: [] }
  prove every id: FragmentId {
    alike.has(id) == (group.has(id) and db.place(id).holder == db.place(group.id()).holder)
  }

  prove is_whole(db, alike)
}
