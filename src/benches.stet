// Catalogers' benches: which have pieces, and what can be done with the pieces on one.
import calls
import unicode
import server/backend { Staff }
import ../share/fragments { FragmentId }
import ../share/groups { Group }
import ../share/pairs { NamedPair, Pair }
import ../share/places { Owner }
import ./cards { Listed }
import ./fetching { Fetch, fetches, has_no_surprise }
import ./gathering
import ./grouping
import ./history { LogLine }
import ./naming
import ./state { State }

pub data BenchSummary { owner: Owner, piece_count: Int }

pub data BenchList { own_id: Text, in_use: List<BenchSummary> }

pub data BenchGroup { key id: FragmentId, pieces: List<Fetch>, waiting_count: Size }

// A waiting test whose fragment `missing` is somewhere else.
pub data Need { test: NamedPair, test_code: Text, asked_at: Moment, missing: FragmentId }

// The oldest request comes first.
pub type BenchOrder = (Moment, Pair)

// `to_fetch` has each missing group once, however many tests need it.
pub data OpenBench {
  owner: Owner,
  groups: List<BenchGroup>,
  notes: List<LogLine>,
  ready: List<Listed<BenchOrder>>,
  needs: List<Need>,
  to_fetch: List<Fetch>,
}

// Gives them by their owners' names.
export query list(staff: Staff, db: State) -> BenchList {
  in_use = db.holders(staff).map(id => BenchSummary {
    owner: naming.owner(staff, db, id),
    piece_count: db.pieces_with(staff, id).size,
  })

  BenchList { own_id: staff.id, in_use: in_use.sorted_by(it => unicode.name_key(it.owner.name)) }
}

// Whoever has an account has a bench, so that one outlasts its owner's role.
export query get(staff: Staff, db: State, owner_id: Text) -> OpenBench {
  claim if db.is_valid() { succeeds == db.names.has(owner_id) }

  // It has just the pieces that are on it.
  claim if succeeds and db.is_valid() {
    every id: FragmentId {
      (any group in result.groups { fetches(group.pieces, id) }) == is_on(db, owner_id, id)
    }
  }

  // It shows every waiting test that involves one of them, and no other.
  claim if succeeds {
    every pair: Pair {
      (any it in result.ready { it.card.test.pair == pair })
        == (db.is_waiting(pair) and count_on(db, owner_id, pair) == 2)
    }
  }

  claim if succeeds {
    every pair: Pair {
      (any it in result.needs { it.test.pair == pair })
        == (db.is_waiting(pair) and count_on(db, owner_id, pair) == 1)
    }
  }

  claim if succeeds and db.is_valid() {
    every group in result.groups { is_truly_shown(db, group) }
  }

  // Each test that needs more names the fragment that's elsewhere, and all of that one's group is
  // there to be fetched.
  claim if succeeds and db.is_valid() {
    has_no_surprise(db, result.to_fetch) and every it in result.needs {
      it.test.pair.names(it.missing)
        and not is_on(db, owner_id, it.missing)
        and fetches(result.to_fetch, it.missing)
    }
  }

  if not db.names.has(owner_id) { fail calls.not_found("There's no such bench.") }
  ids = db.pieces_with(staff, owner_id)
  (ready, needs) = tests_with(staff, db, Set.of(ids))
  OpenBench {
    owner: naming.owner(staff, db, owner_id),
    groups: groups_with(staff, db, ids),
    notes: history.notes_on(staff, db, ids),
    ready,
    needs,
    to_fetch: fetching.fetch_list(staff, db, needs.map(it => it.missing)),
  }
}

// Gives the tests that are ready, and those that need more.
fn tests_with(
  staff: Staff,
  db: State,
  here: Set<FragmentId>,
) -> (List<Listed<BenchOrder>>, List<Need>) {
  claim every pair: Pair {
    (any it in result.0 { it.card.test.pair == pair })
      == (db.is_waiting(pair) and here.has(pair.first.fragment) and here.has(pair.second.fragment))
  }

  claim every pair: Pair {
    (any it in result.1 { it.test.pair == pair })
      == (db.is_waiting(pair) and here.has(pair.first.fragment) != here.has(pair.second.fragment))
  }

  claim every it in result.1 { it.test.pair.names(it.missing) and not here.has(it.missing) }

  waiting = db.waiting(staff)
    .filter(pair => here.has(pair.first.fragment) or here.has(pair.second.fragment))
  ready = waiting.filter(pair => here.has(pair.first.fragment) == here.has(pair.second.fragment))
  short = waiting.filter(pair => here.has(pair.first.fragment) != here.has(pair.second.fragment))
  named = ready.map(pair => naming.pair(db, pair))
  (
    cards.in_order(staff, db, named, test => sort_key(staff, db, test.pair)),
    short.sorted_by(pair => sort_key(staff, db, pair)).map(pair => need(staff, db, pair, here)),
  )
}

fn sort_key(staff: Staff, db: State, pair: Pair) -> BenchOrder { (db.asked_at(staff, pair), pair) }

fn need(staff: Staff, db: State, pair: Pair, here: Set<FragmentId>) -> Need {
  missing = if here.has(pair.first.fragment) { pair.second.fragment } else { pair.first.fragment }
  Need {
    test: naming.pair(db, pair),
    test_code: db.test_code(staff, pair),
    asked_at: db.asked_at(staff, pair),
    missing,
  }
}

fn groups_with(staff: Staff, db: State, ids: [FragmentId]) -> List<BenchGroup> {
  claim if db.is_valid() {
    succeeds == every id in ids { db.fragments.has(id) }
  }

  claim if succeeds and db.is_valid() {
    every shown in result { is_truly_shown(db, shown) }
  }

  claim if succeeds and db.is_valid() {
    every id in ids {
      any shown in result { fetches(shown.pieces, id) }
    }
  }

  claim if succeeds and db.is_valid() {
    every shown in result {
      every it in shown.pieces {
        any id in ids { db.place(it.id).holder == db.place(id).holder }
      }
    }
  }

  groups = grouping.groups_of(db, ids)
  prove every group in groups {
    every id: FragmentId {
      if db.is_valid() and group.has(id) { db.place(id).holder == db.place(group.id()).holder }
    }
  } by {
    if db.is_valid() { grouping.group_is_in_one_place(db, group) }
  }

  groups.map(group => bench_group(staff, db, group))
}

fn bench_group(staff: Staff, db: State, group: Group) -> BenchGroup {
  claim if grouping.is_group(db, group) { succeeds }
  claim if succeeds {
    every id: FragmentId { fetches(result.pieces, id) == group.has(id) }
  }

  claim if succeeds and db.is_valid() and grouping.is_group(db, group) {
    is_truly_shown(db, result)
  }

  BenchGroup {
    id: group.id(),
    pieces: group.pieces.map(piece => fetching.fetch(staff, db, piece.id, group.id())),
    waiting_count: gathering.waiting_for(staff, db, group).size,
  }
}

spec fn is_on(db: State, owner_id: Str, id: FragmentId) -> Bool { db.place(id).holder == owner_id }

spec fn count_on(db: State, owner_id: Str, test: Pair) -> Int {
  (if is_on(db, owner_id, test.first.fragment) { 1 } else { 0 })
    + (if is_on(db, owner_id, test.second.fragment) { 1 } else { 0 })
}

// It's whole, and it can go back just when no waiting test involves any of its pieces.
spec fn is_truly_shown(db: State, group: BenchGroup) -> Bool {
  has_no_surprise(db, group.pieces)
    and (group.waiting_count > 0) == any pair: Pair {
      db.is_waiting(pair)
        and (fetches(group.pieces, pair.first.fragment)
          or fetches(group.pieces, pair.second.fragment))
    }
}
