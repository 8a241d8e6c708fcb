// Puts museum numbers and people's names to the ids that are saved.
import ../share/pairs { Edge, NamedEdge, NamedPair, Pair }
import ../share/results { Join }
import ./account
import ./state { State }

pub fn edge(db: State, edge: Edge) -> NamedEdge {
  number = db.fragments.read(edge.fragment, fragment => Text(fragment.details.number))
  NamedEdge { edge, number: number else panic("a fragment is never removed") }
}

pub fn pair(db: State, pair: Pair) -> NamedPair {
  NamedPair { pair, first: edge(db, pair.first), second: edge(db, pair.second) }
}

// Returns none unless this pair is joined.
pub fn join(db: State, joined: Pair) -> Join? {
  finding = try db.findings.get(joined)
  credit = account.name_of(db, try finding.credited_id)
  Join { test: pair(db, joined), credit, at: finding.at }
}

pub fn join_at(db: State, edge: Edge) -> Join? { join(db, try db.join_at(edge)) }

// The joins that rule a test out. It has none unless that's its status.
pub fn blockers(db: State, test: Pair) -> List<Join> {
  if db.status(test) is not :ruled_out { return [] }
  [test.first, test.second].filter_map(edge => join_at(db, edge))
}
