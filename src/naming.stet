// Puts museum numbers and people's names to the ids that are saved.
import server/backend { Staff }
import ../share/fragments { FragmentId }
import ../share/pairs { Edge, NamedEdge, NamedPair, Pair }
import ../share/places { NamedPlace, Owner }
import ../share/results { Join }
import ./account
import ./state { State }

pub fn edge(db: State, edge: Edge) -> NamedEdge {
  claim result.edge == edge and db.fragments.row(edge.fragment)?.details.number == result.number

  number = db.fragments.read(edge.fragment, fragment => Text(fragment.details.number))
  NamedEdge { edge, number: number else panic("a fragment is never removed") }
}

pub fn pair(db: State, pair: Pair) -> NamedPair {
  claim result.pair == pair
    and result.first.edge == pair.first
    and result.second.edge == pair.second

  NamedPair { pair, first: edge(db, pair.first), second: edge(db, pair.second) }
}

// Returns none unless this pair is joined.
pub fn join(db: State, joined: Pair) -> Join? {
  claim (result is not none) == db.is_joined(joined)
  claim if result is some(shown) { shown.test.pair == joined }

  // The name that's shown is that of the person who has the credit.
  claim if result is some(shown) and db.findings.row(joined)?.credited_id is some(id) {
    shown.credit == (db.names.row(id) else "")
  }

  finding = try db.findings.get(joined)
  credit = account.name_of(db, try finding.credited_id)
  Join { test: pair(db, joined), credit, at: finding.at }
}

pub fn join_at(db: State, edge: Edge) -> Join? {
  claim (result is not none) == db.is_taken(edge)
  claim if result is some(shown) { db.is_joined(shown.test.pair) and shown.test.pair.has(edge) }

  join(db, try db.join_at(edge))
}

// The joins that rule a test out. It has none unless that's its status.
pub fn blockers(db: State, test: Pair) -> List<Join> {
  claim result.is_empty() == (db.status(test) is not :ruled_out)

  // Each is another pair's join, which still stands and has one of this test's edges.
  claim every shown in result {
    db.is_joined(shown.test.pair)
      and shown.test.pair != test
      and (shown.test.pair.has(test.first) or shown.test.pair.has(test.second))
  }

  // If both edges are taken, neither is left unexplained.
  claim every edge in [test.first, test.second] {
    if db.status(test) is :ruled_out and db.is_taken(edge) {
      any shown in result { shown.test.pair.has(edge) }
    }
  }

  if db.status(test) is not :ruled_out { return [] }
  [test.first, test.second].filter_map(edge => join_at(db, edge))
}

pub fn owner(staff: Staff, db: State, id: Str) -> Owner {
  Owner { id, name: account.name_of(db, id), is_me: id == staff.id }
}

pub fn place(staff: Staff, db: State, id: FragmentId) -> NamedPlace {
  claim result.bench?.id == db.place(id).holder and result.trips == db.place(id).trips
  claim result.move_count == db.place(id).move_count

  found = db.place_of(staff, id)
  NamedPlace {
    bench: found.holder.map(holder => owner(staff, db, holder)),
    move_count: found.move_count,
    trips: found.trips,
    left_at: found.left_at,
  }
}
