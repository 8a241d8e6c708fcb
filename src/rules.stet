// The rules about saved data. They run after every change, whichever mutation, job or sign-up made
// it, and if one is broken, nothing is saved. `stet prove` shows that no change can break a
// `keeps_rule`, and state.tests breaks them on purpose. invariants.stet has the rest.
part of state

pub State is saved_state.Stored {
  keeps_members = true
  keeps_jobs = true
  keeps_files = true
  staff_role = Role.cataloger.rank()  // The lowest rank for an export that takes `Staff`.

  fn rules(before: State, after: State, edit tx: saved_state.Tx) {
    // A new table won't compile until it's listed here.
    State {
      names,
      fragments: _,
      edge_revisions: _,
      photos: _,
      tests: _,
      findings: _,
      log: _,
      places: _,
      moves: _,
      code_key: _,
    } = after

    only_own_name = names.all_changes(before.names, (member_id, _, _) => member_id == tx.user_id)
    kept_own_name =
      tx.keeps_rule("only a cataloger sets someone else's name", only_own_name or is_cataloger(tx))
    proved require kept_own_name

    // Credits are shown by name. This isn't proved, since it rests on the library's refusing to
    // withdraw the invitation of anyone who has been able to sign in.
    askers_stay_named = names.all_changes(before.names, (member_id, _, name) => {
      name is not none or after.tests.count_by(it => it.asker, member_id) == 0
    })

    tx.guard_rule("whoever has asked for a test keeps a name", askers_stay_named)

    catalog_rules(before, after, edit tx)
    revision_rules(before, after, edit tx)
    request_rules(before, after, edit tx)
    result_rules(before, after, edit tx)
    log_rules(before, after, edit tx)
    move_rules(before, after, edit tx)

    // No call breaks `place_invariants`.
    if not tx.skips_proof {
      proved require if before.is_valid() {
        after.keeps_joined_together() and after.places_real_pieces()
      }
    }
  }

  // This is also tested on all the rows that a new release starts with.
  fn invariants(before: State, after: State, edit checks: saved_state.Checks) {
    join_invariants(before, after, edit checks)
    edge_invariants(before, after, edit checks)
    place_invariants(before, after, edit checks)

    // The first two are parts of the third, which is too much to prove of a start at once.
    proved require if before.is_valid() and checks.have_passed() { after.keeps_joined_together() }
    proved require if before.is_valid() and checks.have_passed() { after.places_real_pieces() }
    proved require if before.is_valid() and checks.have_passed() { after.is_valid() }
  }
}

fn is_cataloger(tx: saved_state.Tx) -> Bool { tx.role >= Role.cataloger.rank() }

fn catalog_rules(before: State, after: State, edit tx: saved_state.Tx) {
  is_same = after.fragments.all_changes(before.fragments, (_, _, _) => false)
    and after.photos.all_changes(before.photos, (_, _, _) => false)
  kept_catalog = tx.keeps_rule("only a cataloger changes the catalog", is_same or is_cataloger(tx))
  proved require kept_catalog

  none_removed = after.fragments.all_changes(before.fragments, (_, _, saved) => saved is not none)
  kept_none_removed = tx.keeps_rule("a fragment is never removed", none_removed)
  proved require kept_none_removed

  none_shifted = after.fragments.all_changes(before.fragments, (id, old_fragment, new_fragment) => {
    (some(was), some(now)) = (old_fragment, new_fragment) else return true
    after.result_shifted_by(id, was.edges, now.edges) is none
  })

  kept_none_shifted =
    tx.keeps_rule("an edge isn't shifted while a test of it has a result", none_shifted)
  proved require kept_none_shifted

  are_apart = after.fragments.all_new_values(
    before.fragments,
    fragment => number_key(fragment.details.number),
    key => after.fragments.count_by(it => it.number, key) <= 1,
  )

  tx.guard_rule("no two fragments have the same museum number", are_apart)
}

// Together, these mean that an edge whose revision is as it was hasn't shifted in between.
fn revision_rules(before: State, after: State, edit tx: saved_state.Tx) {
  are_counted = after.fragments.all_changes(before.fragments, (id, old_fragment, new_fragment) => {
    (some(was), some(now)) = (old_fragment, new_fragment) else return true
    was.edges.all(broken => {
      edge = Edge { fragment: id, label: broken.label }
      not is_shifted_or_removed(edge.label, was.edges, now.edges)
        or after.edge_revision(edge) > before.edge_revision(edge)
    })
  })

  kept_counted = tx.keeps_rule("an edge that's shifted or removed gets a new revision", are_counted)
  proved require kept_counted

  only_up = after.edge_revisions.all_changes(before.edge_revisions, (_, was, now) => {
    (now else 0) >= (was else 0)
  })

  kept_only_up = tx.keeps_rule("an edge's revision never goes back", only_up)
  proved require kept_only_up
}

fn request_rules(before: State, after: State, edit tx: saved_state.Tx) {
  in_turn = after.tests.all_changes(before.tests, (_, old_test, new_test) => {
    is_fair_to_line(tx.user_id, asks_of(old_test), asks_of(new_test))
  })

  kept_in_turn =
    tx.keeps_rule("people only join the end of a line, or leave it themselves", in_turn)
  proved require kept_in_turn

  untried = after.tests.all_changes(before.tests, (pair, _, _) => not after.findings.has(pair))
  kept_untried = tx.keeps_rule("a test that has a result keeps its askers", untried)
  proved require kept_untried

  none_added = after.tests.all_changes(before.tests, (_, old_test, new_test) => {
    asks_of(new_test).size <= asks_of(old_test).size
  })

  // An undoing or a demotion can leave someone over the limit, and they may still change edges.
  tx.guard_rule(
    "a scholar only asks while they're within their limit",
    none_added
      or is_cataloger(tx)
      or untried_count(after, tx.user_id) <= max(max_untried, untried_count(before, tx.user_id)),
  )
}

fn result_rules(before: State, after: State, edit tx: saved_state.Tx) {
  is_same = after.findings.all_changes(before.findings, (_, _, _) => false)
  kept_results =
    tx.keeps_rule("only a cataloger records or undoes a result", is_same or is_cataloger(tx))
  proved require kept_results

  was_open = after.findings.all_changes(before.findings, (pair, _, finding) => {
    finding is none or (after.tests.has(pair) and before.status(pair).is_open)
  })

  kept_was_open = tx.keeps_rule("only an open request gets a result", was_open)
  proved require kept_was_open

  to_first = after.findings.all_changes(before.findings, (pair, _, finding) => {
    credited_id = finding?.credited_id else return true
    after.tests.get(pair) is some(test) and test.asks[0].asker_id == credited_id
  })

  kept_to_first = tx.keeps_rule("a join is credited to its first asker", to_first)
  proved require kept_to_first
}

fn log_rules(before: State, after: State, edit tx: saved_state.Tx) {
  is_logged = after.findings.all_changes(before.findings, (pair, _, _) => {
    not after.log.all_changes(
      before.log,
      (_, _, entry) => entry?.pair != pair or entry?.kind == :noted,
    )
  })

  kept_logged = tx.keeps_rule("every result and every undoing is logged", is_logged)
  proved require kept_logged

  is_true = after.log.all_changes(before.log, (_, old_entry, new_entry) => {
    old_entry is none
      and new_entry is some(entry)
      and is_cataloger(tx)
      and entry.cataloger_id == tx.user_id
      and is_true_of(after, entry)
  })

  kept_true = tx.keeps_rule("the log only gains true entries, in the cataloger's own name", is_true)
  proved require kept_true
}

fn is_true_of(db: State, entry: LogEntry) -> Bool {
  match entry.kind {
    :recorded(verdict) => db.findings.get(entry.pair)?.verdict == verdict
    :undone => not db.findings.has(entry.pair)
    :noted => db.has_edges(entry.pair)
  }
}

fn move_rules(before: State, after: State, edit tx: saved_state.Tx) {
  none_moved = after.places.all_changes(before.places, (_, _, _) => false)
  kept_movers = tx.keeps_rule("only a cataloger moves a piece", none_moved or is_cataloger(tx))
  proved require kept_movers

  is_recorded = after.places.all_changes(before.places, (id, _, _) => {
    was = before.read_place(id)
    after.moves.get((id, was.move_count)) is some(move)
      and not before.moves.has((id, was.move_count))
      and after.read_place(id) == was.after(move)
  })

  kept_recorded = tx.keeps_rule("a place and its trips only change by a new move", is_recorded)
  proved require kept_recorded

  are_true = after.moves.all_changes(before.moves, ((id, number), old_move, new_move) => {
    (was, now) = (before.read_place(id), after.read_place(id))
    old_move is none
      and number == was.move_count
      and was.holder != now.holder
      and new_move
        == Move { from: was.holder, to: now.holder, cataloger_id: tx.user_id, at: tx.now }
  })

  kept_true = tx.keeps_rule("moves are true, in the mover's name, and never rewritten", are_true)
  proved require kept_true

  to_own_bench = after.places.all_changes(before.places, (id, _, _) => {
    after.read_place(id).holder is none or after.read_place(id).holder == tx.user_id
  })

  kept_to_own = tx.keeps_rule("a piece goes to the store, or to its mover's bench", to_own_bench)
  proved require kept_to_own

  is_rest_same = after.fragments.all_changes(before.fragments, (_, _, _) => false)
    and after.tests.all_changes(before.tests, (_, _, _) => false)
    and after.findings.all_changes(before.findings, (_, _, _) => false)
    and after.log.all_changes(before.log, (_, _, _) => false)
  kept_apart = tx.keeps_rule(
    "no correction, request, result or note moves a piece",
    none_moved or is_rest_same,
  )
  proved require kept_apart
}

fn untried_count(db: State, user_id: Str) -> Int {
  db.tests.all_with_key(it => it.asker, user_id).keys().count(pair => not db.findings.has(pair))
}

fn is_fair_to_line(user_id: Str, before: [Ask], after: [Ask]) -> Bool {
  has_left = after == before.filter(ask => ask.asker_id != user_id)
  has_joined = after.size == before.size + 1
    and after[..before.size] == before
    and after[before.size].asker_id == user_id
    and before.all(ask => ask.asker_id != user_id)
  has_left or has_joined
}
