// These tests break each rule in rules.stet on purpose. The mutations never do, so nothing else
// would notice if a rule were weakened or removed.
import ../share/fragments { BrokenEdge, MuseumNumber }

fn fragment_numbered(number: MuseumNumber) -> Fragment {
  edges: BrokenEdges = [
    BrokenEdge { label: "A", side: :top },
    BrokenEdge { label: "B", side: :left },
  ]
  Fragment { details: Details { number }, edges, shelf: Private(desk, "") }
}

fn sample_state() -> State {
  var sample = State {}
  sample.fragments.insert(1, fragment_numbered("IM 1"))
  sample
}

// Returns the name of the rule that stops this edit, or "" if it's allowed. Zainab is a cataloger,
// and everyone else is a scholar.
fn broken_by(user_id: Str, make_edit: fn(edit State)) -> Text {
  role: Role = if user_id == "zainab" { :cataloger } else { :scholar }
  before = sample_state()
  var after = copy before, tx = saved_state.fake_tx(user_id, Moment.epoch(), role.rank())
  make_edit(edit after)
  saved_state.run_rules(before, after, edit tx)
  tx.broken_rule.map(rule => "{rule.text()}") else ""
}

test "only a cataloger sets someone else's name" {
  expect broken_by(each("ann", "zainab"), db => db.names.put("ann", "Ann")) == ""
  expect broken_by("bo", db => db.names.put("ann", "Ann"))
    == "only a cataloger sets someone else's name"
}

test "only a cataloger changes the catalog" {
  id = each(1, 9)
  expect broken_by("zainab", db => db.fragments.put(id, fragment_numbered("IM 9"))) == ""
  expect broken_by("ann", db => db.fragments.put(id, fragment_numbered("IM 9")))
    == "only a cataloger changes the catalog"
}

test "a fragment is never removed" {
  expect broken_by("zainab", db => db.fragments.remove(1)) == "a fragment is never removed"
}
