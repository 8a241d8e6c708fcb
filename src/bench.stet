// What a cataloger works from: the list of trays, one tray, and one test. The pieces that they
// have out are in benches.stet.
import calls
import server/backend { Staff }
import ../share/fragments { FragmentId }
import ../share/groups { Group }
import ../share/pairs { Edge, NamedPair, Pair, fragments_of }
import ../share/places
import ../share/results { EdgeRevisions, Join }
import ./access
import ./account
import ./deciding { Standing }
import ./fetching { Fetch, fetches, has_no_surprise, is_lifted_for }
import ./grouping
import ./history { LogLine }
import ./naming
import ./state { State }
import ./gathering { Tray }

pub data Asker { name: Text, reason: Text, at: Moment }

// The first of the `askers` gets the credit. `rival_count` is how many other tests a join would
// rule out, or if it has joined, how many undoing that would restore.
pub data BenchTest {
  standing: Standing,
  edge_revisions: EdgeRevisions,
  test: NamedPair,
  test_code: Text,
  askers: List<Asker>,
  has_result: Bool,
  rival_count: Int,
  blockers: List<Join>,
}

// `is_fragile` and `has_piece_out` go by all of the pieces to fetch.
pub data TraySummary {
  group: Group,
  test_count: Int,
  fetch_count: Int,
  is_fragile: Bool,
  has_piece_out: Bool,
  since: Moment,
}

pub data TrayList { tray_count: Int, trays: List<TraySummary> }

// `notes` are the log's lines that say something about a piece to fetch.
pub data OpenTray {
  group: Group,
  tests: List<BenchTest>,
  to_fetch: List<Fetch>,
  notes: List<LogLine>,
}

pub data OpenTest {
  test: BenchTest,
  groups: List<Group>,
  to_fetch: List<Fetch>,
  history: List<LogLine>,
}

export query waiting_count(staff: Staff, db: State) -> Int { db.waiting(staff).size }

// Gives the fullest trays, up to `limit`.
export query list(staff: Staff, db: State, limit: Size) -> TrayList {
  claim if db.is_valid() {
    succeeds and result.trays.size == min(limit, result.tray_count)
  }

  claim if succeeds and db.is_valid() {
    every it in result.trays { grouping.is_group(db, it.group) }
  }

  // Once the whole list is shown, every waiting test involves one of its groups.
  claim if succeeds and db.is_valid() and limit >= result.tray_count {
    every pair: Pair {
      if db.is_waiting(pair) {
        any it in result.trays { gathering.involves(pair, it.group) }
      }
    }
  }

  // A tray is marked fragile just when working through it would lift a fragile piece.
  claim if succeeds and db.is_valid() {
    every it in result.trays { it.is_fragile == lifts_fragile(db, it.group) }
  }

  listed = gathering.worth_listing(db, db.waiting(staff))
  prove if db.is_valid() {
    every tray in listed {
      gathering.is_in_catalog(db, tray) and gathering.has_its_tests(db, tray)
    }
  }

  var summaries = List<TraySummary>()
  for tray in listed[..min(limit, listed.size)] { summaries.push(summary(staff, db, tray)) }
  TrayList { tray_count: listed.size, trays: summaries }
}

fn summary(staff: Staff, db: State, tray: Tray) -> TraySummary {
  claim if db.is_valid() and gathering.is_in_catalog(db, tray) { succeeds }
  claim if succeeds {
    result.group == tray.group and result.test_count == tray.tests.size
  }

  claim if succeeds
      and db.is_valid()
      and grouping.is_group(db, tray.group)
      and gathering.has_its_tests(db, tray) {
    result.is_fragile == lifts_fragile(db, tray.group)
  }

  asks = tray.tests.flat_map(pair => db.asks(staff, pair))
  to_fetch = fetching.lifted_with(db, gathering.fragments_on(tray))
  TraySummary {
    group: tray.group,
    test_count: tray.tests.size,
    fetch_count: to_fetch.size,
    is_fragile: to_fetch.any(it => access.fragment(db, it.id).details.is_fragile),
    has_piece_out: to_fetch.any(it => db.whereabouts(staff, it.id).holder is not none),
    since: asks.map(ask => ask.at).min() else panic("a listed tray has a request"),
  }
}

// Any of the group's fragments finds its tray, so the address still works as the group grows.
export query tray(staff: Staff, db: State, fragment: FragmentId) -> OpenTray {
  claim if db.is_valid() { succeeds == db.fragments.has(fragment) }
  claim if succeeds and db.is_valid() {
    result.group.has(fragment) and grouping.is_group(db, result.group)
  }

  // It has every waiting test that involves any of the group's fragments, and no other.
  claim if succeeds {
    every pair: Pair {
      (any it in result.tests { it.test.pair == pair })
        == (db.is_waiting(pair) and gathering.involves(pair, result.group))
    }
  }

  // It fetches its own group and whatever is lifted for its tests, and nothing else.
  claim if succeeds and db.is_valid() {
    every id: FragmentId {
      fetches(result.to_fetch, id)
        == (result.group.has(id) or any it in result.tests { is_lifted_for(db, it.test.pair, id) })
    }
  }

  claim if succeeds and db.is_valid() { has_no_surprise(db, result.to_fetch) }

  found = gathering.tray_for(grouping.group_of(db, fragment), db.waiting(staff))
  prove if db.is_valid() { gathering.is_in_catalog(db, found) }
  to_fetch = fetching.fetch_list(staff, db, gathering.fragments_on(found))
  notes = history.notes_on(staff, db, to_fetch.map(it => it.id))
  tests = tests_on(staff, db, found)
  prove if db.is_valid() {
    every id: FragmentId {
      fetches(to_fetch, id)
        == (found.group.has(id) or any pair in found.tests { is_lifted_for(db, pair, id) })
    }
  }

  OpenTray { group: found.group, tests, to_fetch, notes }
}

// Tests of the same edge come together, with the earliest request first.
fn tests_on(staff: Staff, db: State, tray: Tray) -> List<BenchTest> {
  claim every pair: Pair {
    tray.tests.has(pair) == any it in result { it.test.pair == pair }
  }

  var tests = cards(staff, db, tray.tests)
  for edit it in tests {
    if not tray.group.has(it.test.first.edge.fragment) { it.test = it.test.swapped() }
  }

  prove tests.size == tray.tests.size and every i, it in tests { it.test.pair == tray.tests[i] }
  tests.sort_by(it => (it.test.first.edge, db.asked_at(staff, it.test.pair)))
  tests
}

export query test_by_code(staff: Staff, db: State, code: Text) -> OpenTest {
  pair = db.pair_with_code(staff, code) else fail calls.not_found("There's no such test.")
  test(staff, db, pair.first, pair.second)
}

export query test(staff: Staff, db: State, one: Edge, other: Edge) -> OpenTest {
  claim if succeeds and db.is_valid() {
    every id: FragmentId {
      fetches(result.to_fetch, id) == is_lifted_for(db, result.test.test.pair, id)
    }
  }

  claim if succeeds and db.is_valid() { has_no_surprise(db, result.to_fetch) }

  pair = Pair.between(one, other) else fail calls.not_found("There's no such test.")
  fragments = fragments_of(pair)
  groups = grouping.groups_of(db, fragments)
  to_fetch = fetching.fetch_list(staff, db, fragments)
  OpenTest {
    test: bench_test(staff, db, pair, open_counts(staff, db, [pair])),
    groups,
    to_fetch,
    history: history.of_test(staff, db, pair),
  }
}

pub fn cards(staff: Staff, db: State, pairs: [Pair]) -> List<BenchTest> {
  claim result.size == pairs.size and every i, it in result { it.test.pair == pairs[i] }

  open = open_counts(staff, db, pairs)
  pairs.map(pair => bench_test(staff, db, pair, open))
}

fn bench_test(staff: Staff, db: State, pair: Pair, open: OpenCounts) -> BenchTest {
  // A result is recorded by the `standing`, so that has to be for the pair that's shown.
  claim result.test.pair == pair and result.standing.pair == pair
  claim result.blockers == naming.blockers(db, pair)

  askers = db.asks(staff, pair)
    .map(ask => Asker { name: account.name_of(db, ask.asker_id), reason: ask.reason, at: ask.at })

  BenchTest {
    standing: deciding.standing(db, pair),
    edge_revisions: deciding.edge_revisions(db, pair),
    test: naming.pair(db, pair),
    test_code: db.test_code(staff, pair),
    askers,
    has_result: db.findings.has(pair),
    rival_count: rival_count(staff, db, pair, open),
    blockers: naming.blockers(db, pair),
  }
}

// How many open tests name each edge. Thousands may share one, so it's only counted once.
type OpenCounts = Map<Edge, Int>

fn open_counts(staff: Staff, db: State, tests: [Pair]) -> OpenCounts {
  edges = Set.of(tests.map(pair => pair.first) + tests.map(pair => pair.second)).keys()
  Map.of(edges, edge => {
    (edge, db.pairs_naming(staff, edge).count(pair => db.status(pair).is_open))
  })
}

fn rival_count(staff: Staff, db: State, pair: Pair, open: OpenCounts) -> Int {
  if db.status(pair) is :joined {
    rivals = db.pairs_naming(staff, pair.first) + db.pairs_naming(staff, pair.second)
    return rivals.count(rival => naming.blockers(db, rival).size == 1)
  }

  own = if db.status(pair).is_open and not db.asks(staff, pair).is_empty() { 1 } else { 0 }
  [pair.first, pair.second].sum(edge => (open.get(edge) else panic("it was counted")) - own)
}

spec fn lifts_fragile(db: State, group: Group) -> Bool {
  any id: FragmentId {
    fetching.is_cataloged_fragile(db, id)
      and (group.has(id) or any pair: Pair {
        db.is_waiting(pair) and gathering.involves(pair, group) and is_lifted_for(db, pair, id)
      })
  }
}
