// How the saved rows agree with one another. `State.invariants` runs these with the other rules.
part of state

// What the invariants add up to. A new server starts out valid and every change keeps it so, which
// lets the claims about groups and trays take it for granted.
pub spec fn State.is_valid(self) -> Bool {
  @names_real_edges()
    and @has_only_asked_results()
    and @joins_edges_once()
    and @keeps_joined_together()
    and @places_real_pieces()
}

pub proof fn new_state_is_valid() { claim State {}.is_valid() }

spec fn State.names_real_edges(self) -> Bool {
  every pair: Pair {
    if @tests.row(pair) is not none { @lists(pair.first) and @lists(pair.second) }
  }
}

spec fn State.has_only_asked_results(self) -> Bool {
  every pair: Pair {
    if @findings.row(pair) is not none { @tests.row(pair) is not none }
  }
}

spec fn State.joins_edges_once(self) -> Bool {
  every pair: Pair {
    if @is_joined(pair) { @has_no_rival_join(pair) }
  }
}

spec fn State.has_no_rival_join(self, pair: Pair) -> Bool {
  every other: Pair {
    if @is_joined(other) and (other.has(pair.first) or other.has(pair.second)) { other == pair }
  }
}

spec fn State.places_real_pieces(self) -> Bool {
  every id: FragmentId {
    if @places.row(id) is not none { @fragments.has(id) }
  }
}

spec fn State.keeps_joined_together(self) -> Bool {
  every pair: Pair {
    if @is_joined(pair) { @has_in_one_place(pair) }
  }
}

fn join_invariants(before: State, after: State, edit checks: saved_state.Checks) {
  findings = after.findings
  one_join_each = findings.all_changes(before.findings, (pair, _, finding) => {
    finding?.verdict != :join
      or (findings.count_by(it => it.joined, pair.first) <= 1
        and findings.count_by(it => it.joined, pair.second) <= 1)
  })

  kept_one_join_each = checks.keeps_rule("an edge joins at most one other", one_join_each)
  proved require kept_one_join_each

  // A start's rows may be any at all, and the proof needs a walk to see that rule hold of them.
  checks.guard_rule(
    "no two saved joins share an edge",
    before.findings.size() > 0 or after.has_no_shared_edge(),
  )

  was_asked = findings.all_changes(before.findings, (pair, _, finding) => {
    finding is none or after.tests.has(pair)
  })

  stays_asked = after.tests.all_changes(before.tests, (pair, _, test) => {
    test is not none or not findings.has(pair)
  })

  kept_was_asked = checks.keeps_rule("every result has a request", was_asked and stays_asked)
  proved require kept_was_asked
}

fn State.has_no_shared_edge(self) -> Bool {
  claim if result { @joins_edges_once() }

  @findings.all().keys().all(pair => @findings.get(pair)?.verdict != :join or @is_only_join(pair))
}

fn State.is_only_join(self, pair: Pair) -> Bool {
  claim if result { @has_no_rival_join(pair) }

  @findings.all_with_key(it => it.joined, pair.first).keys().all(other => other == pair)
    and @findings.all_with_key(it => it.joined, pair.second).keys().all(other => other == pair)
}

fn edge_invariants(before: State, after: State, edit checks: saved_state.Checks) {
  real_edges = after.tests.all_changes(before.tests, (pair, _, test) => {
    test is none
      or before.tests.has(pair)
      or (after.has_edge(pair.first) and after.has_edge(pair.second))
  })

  kept_real_edges = checks.keeps_rule("a request names edges that are in the catalog", real_edges)
  proved require kept_real_edges

  edges_stay = after.fragments.all_changes(before.fragments, (id, old_fragment, _) => {
    (old_fragment?.edges else []).all(broken => {
      edge = Edge { fragment: id, label: broken.label }
      after.has_edge(edge) or not after.is_named(edge)
    })
  })

  kept_edges = checks.keeps_rule("an edge that a request names is never removed", edges_stay)
  proved require kept_edges
}

// That no call breaks these rests on a valid state, so it's proved in `State.rules`.
fn place_invariants(before: State, after: State, edit checks: saved_state.Checks) {
  are_real = after.places.all_changes(before.places, (id, _, _) => after.fragments.has(id))
    and after.fragments.all_changes(before.fragments, (_, _, saved) => saved is not none)
  checks.guard_rule("only a fragment in the catalog has a place", are_real)

  joined_together = after.findings.all_changes(before.findings, (pair, _, finding) => {
    finding?.verdict != :join or after.are_together(pair)
  })

  moved_together = after.places.all_changes(before.places, (id, _, _) => {
    tried = after.findings.all_with_key(it => it.fragment, id).keys()
    tried.all(pair => after.findings.get(pair)?.verdict != :join or after.are_together(pair))
  })

  checks.guard_rule("joined pieces are in the same place", joined_together and moved_together)
}
