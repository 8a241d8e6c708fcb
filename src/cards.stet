// A test's card: what a cataloger is shown of it, on a tray, on a bench or on its own page.
import server/backend { Staff }
import ../share/pairs { Edge, NamedPair, Pair }
import ../share/results { EdgeRevisions, Join }
import ./account
import ./deciding { Standing }
import ./naming
import ./state { State }

pub data Asker { name: Text, reason: Text, at: Moment }

// The first of the `askers` gets the credit. `rival_count` is how many other tests a join would
// rule out, or if it has joined, how many undoing that would restore.
pub data Card {
  standing: Standing,
  edge_revisions: EdgeRevisions,
  test: NamedPair,
  test_code: Text,
  askers: List<Asker>,
  has_result: Bool,
  rival_count: Int,
  blockers: List<Join>,
}

pub fn for_tests(staff: Staff, db: State, pairs: [Pair]) -> List<Card> {
  claim result.size == pairs.size and every i, it in result { it.test.pair == pairs[i] }

  open = open_counts(staff, db, pairs)
  pairs.map(pair => card(staff, db, pair, open))
}

pub fn for_test(staff: Staff, db: State, pair: Pair) -> Card {
  card(staff, db, pair, open_counts(staff, db, [pair]))
}

fn card(staff: Staff, db: State, pair: Pair, open: OpenCounts) -> Card {
  // A result is recorded by the `standing`, so that has to be for the pair that's shown.
  claim result.test.pair == pair and result.standing.pair == pair
  claim result.blockers == naming.blockers(db, pair)

  askers = db.asks(staff, pair)
    .map(ask => Asker { name: account.name_of(db, ask.asker_id), reason: ask.reason, at: ask.at })

  Card {
    standing: deciding.standing(db, pair),
    edge_revisions: deciding.edge_revisions(db, pair),
    test: naming.pair(db, pair),
    test_code: db.test_code(staff, pair),
    askers,
    has_result: db.findings.has(pair),
    rival_count: rival_count(staff, db, pair, open),
    blockers: naming.blockers(db, pair),
  }
}

// How many open tests name each edge. Thousands may share one, so it's only counted once.
type OpenCounts = Map<Edge, Int>

fn open_counts(staff: Staff, db: State, tests: [Pair]) -> OpenCounts {
  edges = Set.of(tests.map(pair => pair.first) + tests.map(pair => pair.second)).keys()
  Map.of(edges, edge => {
    (edge, db.pairs_naming(staff, edge).count(pair => db.status(pair).is_open))
  })
}

fn rival_count(staff: Staff, db: State, pair: Pair, open: OpenCounts) -> Int {
  if db.status(pair) is :joined {
    rivals = db.pairs_naming(staff, pair.first) + db.pairs_naming(staff, pair.second)
    return rivals.count(rival => naming.blockers(db, rival).size == 1)
  }

  own = if db.status(pair).is_open and not db.asks(staff, pair).is_empty() { 1 } else { 0 }
  [pair.first, pair.second].sum(edge => (open.get(edge) else panic("it was counted")) - own)
}
