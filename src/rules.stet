// The rules about saved data. They run after every change, whichever mutation, job or sign-up made
// it, and if one is broken, nothing is saved. state.tests breaks each of them on purpose.
part of state

pub State is saved_state.Stored {
  keeps_members = true
  keeps_jobs = true
  staff_role = Role.cataloger.rank()  // The lowest rank for an export that takes `Staff`.

  fn rules(before: State, after: State, edit tx: saved_state.Tx) {
    // A new table won't compile until it's listed here.
    State { names, fragments } = after
    is_cataloger = tx.role >= Role.cataloger.rank()

    only_own_name = names.all_changes(before.names, (member_id, _, _) => member_id == tx.user_id)
    tx.guard_rule("only a cataloger sets someone else's name", only_own_name or is_cataloger)

    same_catalog = fragments.all_changes(before.fragments, (_, _, _) => false)
    tx.guard_rule("only a cataloger changes the catalog", same_catalog or is_cataloger)

    none_removed = fragments.all_changes(before.fragments, (_, _, saved) => saved is not none)
    tx.guard_rule("a fragment is never removed", none_removed)
  }
}
