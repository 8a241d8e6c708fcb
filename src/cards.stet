// A test's card: what a cataloger is shown of it, on a tray, on a bench or on its own page.
import server/backend { Staff }
import ../share/pairs { Edge, NamedPair, Pair }
import ../share/results { EdgeRevisions, Join }
import ./account
import ./deciding { Standing }
import ./naming
import ./state { State }

pub data Asker { name: Text, reason: Text, at: Moment }

// The first of the `askers` gets the credit. `rival_count` is how many other tests a join would
// rule out, or if it has joined, how many undoing that would restore.
pub data Card {
  standing: Standing,
  edge_revisions: EdgeRevisions,
  test: NamedPair,
  test_code: Text,
  askers: List<Asker>,
  has_result: Bool,
  rival_count: Int,
  blockers: List<Join>,
}

// A card in a list that's in the order of `sort_key`. The page goes by that to keep a card where it
// was, if its test leaves the list while a note is being typed.
pub data Listed<K: Owned> { card: Card, sort_key: K }

pub fn in_order<K: Ordered + Copy + Owned>(
  staff: Staff,
  db: State,
  tests: [NamedPair],
  key_of: fn(NamedPair) -> K,
) -> List<Listed<K>> {
  claim result.size == tests.size and every pair: Pair {
    (any it in result { it.card.test.pair == pair }) == any test in tests { test.pair == pair }
  }

  open = open_counts(staff, db, tests.map(test => test.pair))
  var listed =
    tests.map(test => Listed { card: card(staff, db, test, open), sort_key: key_of(test) })
  listed.sort_by(it => it.sort_key)
  listed
}

pub fn for_test(staff: Staff, db: State, pair: Pair) -> Card {
  card(staff, db, naming.pair(db, pair), open_counts(staff, db, [pair]))
}

fn card(staff: Staff, db: State, test: NamedPair, open: OpenCounts) -> Card {
  // A result is recorded by the `standing`, so that has to be for the pair that's shown.
  claim result.test.pair == test.pair and result.standing.pair == test.pair
  claim result.blockers == naming.blockers(db, test.pair)

  pair = test.pair
  askers = db.asks(staff, pair)
    .map(ask => Asker { name: account.name_of(db, ask.asker_id), reason: ask.reason, at: ask.at })

  Card {
    standing: deciding.standing(db, pair),
    edge_revisions: deciding.edge_revisions(db, pair),
    test,
    test_code: db.test_code(staff, pair),
    askers,
    has_result: db.findings.has(pair),
    rival_count: rival_count(staff, db, pair, open),
    blockers: naming.blockers(db, pair),
  }
}

// How many open tests name each edge. Thousands may share one, so it's only counted once.
type OpenCounts = Map<Edge, Int>

fn open_counts(staff: Staff, db: State, tests: [Pair]) -> OpenCounts {
  edges = Set.of(tests.map(pair => pair.first) + tests.map(pair => pair.second)).keys()
  Map.of(edges, edge => {
    (edge, db.pairs_naming(staff, edge).count(pair => db.status(pair).is_open))
  })
}

fn rival_count(staff: Staff, db: State, pair: Pair, open: OpenCounts) -> Int {
  if db.status(pair) is :joined {
    rivals = db.pairs_naming(staff, pair.first) + db.pairs_naming(staff, pair.second)
    return rivals.count(rival => naming.blockers(db, rival).size == 1)
  }

  own = if db.status(pair).is_open and not db.asks(staff, pair).is_empty() { 1 } else { 0 }
  [pair.first, pair.second].sum(edge => (open.get(edge) else panic("it was counted")) - own)
}
