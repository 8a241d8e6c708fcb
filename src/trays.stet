// The desk's list of trays, and one tray. gathering.stet says which tests are on each.
import server/backend { Staff }
import ../share/fragments { FragmentId }
import ../share/groups { Group }
import ../share/pairs { Edge, NamedPair, Pair }
import ./access
import ./cards { Listed }
import ./fetching { Fetch, fetches, has_no_surprise, is_lifted_for }
import ./gathering { Tray, has_its_tests, involves, is_in_catalog }
import ./grouping
import ./history { LogLine }
import ./naming
import ./state { State }

// `is_fragile` and `has_piece_out` go by all of the pieces to fetch.
pub data TraySummary {
  group: Group,
  test_count: Int,
  fetch_count: Int,
  is_fragile: Bool,
  has_piece_out: Bool,
  since: Moment,
}

pub data TrayList { tray_count: Int, trays: List<TraySummary> }

// Tests of the same edge come together, with the earliest request first.
pub type TrayOrder = (Edge, Moment)

// `notes` are the log's lines that say something about a piece to fetch.
pub data OpenTray {
  group: Group,
  tests: List<Listed<TrayOrder>>,
  to_fetch: List<Fetch>,
  notes: List<LogLine>,
}

export query waiting_count(staff: Staff, db: State) -> Int { db.waiting(staff).size }

// Gives the fullest trays, up to `limit`.
export query list(staff: Staff, db: State, limit: Size) -> TrayList {
  claim if db.is_valid() {
    succeeds and result.trays.size == min(limit, result.tray_count)
  }

  claim if succeeds and db.is_valid() {
    every it in result.trays { grouping.is_group(db, it.group) }
  }

  // Once the whole list is shown, every waiting test involves one of its groups.
  claim if succeeds and db.is_valid() and limit >= result.tray_count {
    every pair: Pair {
      if db.is_waiting(pair) {
        any it in result.trays { involves(pair, it.group) }
      }
    }
  }

  // A tray is marked fragile just when working through it would lift a fragile piece.
  claim if succeeds and db.is_valid() {
    every it in result.trays { it.is_fragile == lifts_fragile(db, it.group) }
  }

  listed = gathering.worth_listing(db, db.waiting(staff))
  prove if db.is_valid() {
    every tray in listed { is_in_catalog(db, tray) and has_its_tests(db, tray) }
  }

  var summaries = List<TraySummary>()
  for tray in listed[..min(limit, listed.size)] { summaries.push(summary(staff, db, tray)) }
  TrayList { tray_count: listed.size, trays: summaries }
}

fn summary(staff: Staff, db: State, tray: Tray) -> TraySummary {
  claim if db.is_valid() and is_in_catalog(db, tray) { succeeds }
  claim if succeeds {
    result.group == tray.group and result.test_count == tray.tests.size
  }

  claim if succeeds
      and db.is_valid()
      and grouping.is_group(db, tray.group)
      and has_its_tests(db, tray) {
    result.is_fragile == lifts_fragile(db, tray.group)
  }

  asks = tray.tests.flat_map(pair => db.asks(staff, pair))
  to_fetch = fetching.lifted_with(db, gathering.fragments_on(tray))
  TraySummary {
    group: tray.group,
    test_count: tray.tests.size,
    fetch_count: to_fetch.size,
    is_fragile: to_fetch.any(it => access.fragment(db, it.id).details.is_fragile),
    has_piece_out: to_fetch.any(it => db.place_of(staff, it.id).holder is not none),
    since: asks.map(ask => ask.at).min() else panic("a listed tray has a request"),
  }
}

// Any of the group's fragments finds its tray, so the address still works as the group grows.
export query get(staff: Staff, db: State, fragment: FragmentId) -> OpenTray {
  claim if db.is_valid() { succeeds == db.fragments.has(fragment) }
  claim if succeeds and db.is_valid() {
    result.group.has(fragment) and grouping.is_group(db, result.group)
  }

  // It has every waiting test that involves any of the group's fragments, and no other.
  claim if succeeds {
    every pair: Pair {
      (any it in result.tests { it.card.test.pair == pair })
        == (db.is_waiting(pair) and involves(pair, result.group))
    }
  }

  // It fetches its own group and whatever is lifted for its tests, and nothing else.
  claim if succeeds and db.is_valid() {
    every id: FragmentId {
      fetches(result.to_fetch, id)
        == (result.group.has(id)
          or any it in result.tests { is_lifted_for(db, it.card.test.pair, id) })
    }
  }

  claim if succeeds and db.is_valid() { has_no_surprise(db, result.to_fetch) }

  found = gathering.tray_for(grouping.group_of(db, fragment), db.waiting(staff))
  prove if db.is_valid() { is_in_catalog(db, found) }
  to_fetch = fetching.fetch_list(staff, db, gathering.fragments_on(found))
  notes = history.notes_on(staff, db, to_fetch.map(it => it.id))
  tests = tests_on(staff, db, found)
  prove if db.is_valid() {
    every id: FragmentId {
      fetches(to_fetch, id)
        == (found.group.has(id) or any pair in found.tests { is_lifted_for(db, pair, id) })
    }
  }

  OpenTray { group: found.group, tests, to_fetch, notes }
}

fn tests_on(staff: Staff, db: State, tray: Tray) -> List<Listed<TrayOrder>> {
  claim every pair: Pair {
    tray.tests.has(pair) == any it in result { it.card.test.pair == pair }
  }

  tests = tray.tests.map(pair => own_edge_first(tray.group, naming.pair(db, pair)))
  cards.in_order(staff, db, tests, test => (test.first.edge, db.asked_at(staff, test.pair)))
}

fn own_edge_first(group: Group, take test: NamedPair) -> NamedPair {
  if group.has(test.first.edge.fragment) { test } else { test.swapped() }
}

spec fn lifts_fragile(db: State, group: Group) -> Bool {
  any id: FragmentId {
    fetching.is_cataloged_fragile(db, id)
      and (group.has(id) or any pair: Pair {
        db.is_waiting(pair) and involves(pair, group) and is_lifted_for(db, pair, id)
      })
  }
}
