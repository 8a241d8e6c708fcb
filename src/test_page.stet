// One test's own page, which opens whatever its status, and even if nobody is asking for it.
import calls
import server/backend { Staff }
import ../share/fragments { FragmentId }
import ../share/groups { Group }
import ../share/pairs { Edge, Pair, fragments_of }
import ./cards { Card }
import ./fetching { Fetch, fetches, has_no_surprise, is_lifted_for }
import ./grouping
import ./history { LogLine }
import ./state { State }

pub data OpenTest { card: Card, groups: List<Group>, to_fetch: List<Fetch>, history: List<LogLine> }

export query by_code(staff: Staff, db: State, code: Text) -> OpenTest {
  pair = db.pair_with_code(staff, code) else fail calls.not_found("There's no such test.")
  by_edges(staff, db, pair.first, pair.second)
}

// No screen calls this. It's exported for the tests and test/large_collection.py, which can't work
// out a code, and also open tests that no list has.
export query by_edges(staff: Staff, db: State, one: Edge, other: Edge) -> OpenTest {
  claim if succeeds and db.is_valid() {
    every id: FragmentId {
      fetches(result.to_fetch, id) == is_lifted_for(db, result.card.test.pair, id)
    }
  }

  claim if succeeds and db.is_valid() { has_no_surprise(db, result.to_fetch) }

  pair = Pair.between(one, other) else fail calls.not_found("There's no such test.")
  fragments = fragments_of(pair)
  groups = grouping.groups_of(db, fragments)
  to_fetch = fetching.fetch_list(staff, db, fragments)
  OpenTest {
    card: cards.for_test(staff, db, pair),
    groups,
    to_fetch,
    history: history.of_test(staff, db, pair),
  }
}
