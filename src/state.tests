// These tests break each rule on purpose. The mutations never do, so nothing else would notice if a
// rule were weakened or removed. Two of the invariants can only be broken by the rows that a server
// starts with, and the proof of `State.is_valid` fails without them.
import ../share/fragments { BrokenEdge, MuseumNumber }
import ./helpers/shorthand { pair_of }
import ./helpers/spellings { Spelling }

fn fragment_numbered(number: MuseumNumber) -> Fragment {
  edges: BrokenEdges = [
    BrokenEdge { label: "A", side: :top },
    BrokenEdge { label: "B", side: :left },
  ]
  Fragment { details: Details { number }, edges, shelf: Private(desk, "") }
}

// Ann and then Bo have asked for 1A with 2A. Cy has asked for 2B with 3A, which has joined, and for
// 2B with 3B, which that rules out.
fn sample_state() -> State {
  var sample = State {}
  for id in 1..=3 {
    sample.fragments.insert(id, fragment_numbered(each_number[id - 1]))
  }

  sample.tests.insert(pair_of("1A-2A"), asked_by(["ann", "bo"]))
  for test in ["2B-3A", "2B-3B"] { sample.tests.insert(pair_of(test), asked_by(["cy"])) }
  force_result(edit sample, pair_of("2B-3A"), :join, "cy", log_id: "1")
  sample
}

// Saves and logs a result in Zainab's name, without any of the checks.
fn force_result(edit db: State, pair: Pair, verdict: Verdict, asker_id: Str, log_id: Str = "2") {
  credited_id = if verdict is :join { some(Text(asker_id)) } else { none }
  db.findings.put(pair, Finding { verdict, at: Moment.epoch(), credited_id })
  db.log.put(log_id, entry_by("zainab", pair, :recorded(verdict)))
}

fn entry_by(cataloger_id: Str, pair: Pair, kind: LogKind) -> LogEntry {
  LogEntry { pair, kind, cataloger_id, at: Moment.epoch(), note: Private(desk, Remarks("")) }
}

const each_number: List<MuseumNumber> = ["IM 1", "IM 2", "IM 3"]

fn asked_by(askers: [Str]) -> Test {
  Test { asks: askers.map(id => Ask { asker_id: id, reason: "", at: Moment.epoch() }) }
}

// Returns the name of the rule that stops this edit, or "" if it's allowed. Zainab is a cataloger,
// and everyone else is a scholar.
fn broken_by(user_id: Str, make_edit: fn(edit State)) -> Text {
  broken_from(sample_state(), user_id, make_edit)
}

fn broken_from(before: State, user_id: Str, make_edit: fn(edit State)) -> Text {
  role: Role = if user_id == "zainab" { :cataloger } else { :scholar }
  var after = copy before, tx = saved_state.fake_tx(user_id, Moment.epoch(), role.rank())
  make_edit(edit after)
  saved_state.run_rules(before, after, edit tx)
  tx.broken_rule.map(rule => "{rule.text()}") else ""
}

test "only a cataloger sets someone else's name" {
  expect broken_by(each("ann", "zainab"), db => db.names.put("ann", "Ann")) == ""
  expect broken_by("bo", db => db.names.put("ann", "Ann"))
    == "only a cataloger sets someone else's name"
}

test "whoever has asked for a test keeps a name" {
  var before = sample_state()
  for id in ["ann", "bo", "cy", "di"] { before.names.put(id, "A name") }
  expect broken_from(before, "zainab", db => db.names.remove("di")) == ""
  expect broken_from(before, "zainab", db => db.names.remove(each("ann", "bo", "cy")))
    == "whoever has asked for a test keeps a name"
}

test "only a cataloger changes the catalog" {
  id = each(1, 9)
  expect broken_by("zainab", db => db.fragments.put(id, fragment_numbered("IM 9"))) == ""
  expect broken_by("ann", db => db.fragments.put(id, fragment_numbered("IM 9")))
    == "only a cataloger changes the catalog"
}

test "museum numbers are the same just when their letters and digits are" (
  spelling: Spelling,
  serial: u16,
  other: u16,
) {
  typed = "{spelling.mark()}i{spelling.space()}m{spelling.digits("{serial}")}{spelling.mark()}"
  expect number_key(typed) == number_key("IM {serial}")
  expect (number_key(typed) == number_key("IM {other}")) == (other == serial)
  expect number_key(typed) != number_key("IM {serial}a")
}

test "no two fragments have the same museum number" {
  expect broken_by("zainab", db => db.fragments.put(each(1, 9), fragment_numbered("im2")))
    == "no two fragments have the same museum number"
}

test "a fragment is never removed" {
  expect broken_by("zainab", db => db.fragments.remove(1)) == "a fragment is never removed"
}

test "an edge that a request names is never removed" {
  without_b = Fragment {
    ..fragment_numbered("IM 9"),
    edges: [BrokenEdge { label: "A", side: :top }],
  }

  expect broken_by("zainab", db => db.correct(1, without_b)) == ""
  expect broken_by("zainab", db => db.correct(each(2, 3), without_b))
    == "an edge that a request names is never removed"
}

test "an edge isn't shifted while a test of it has a result" {
  swapped = Fragment {
    ..fragment_numbered("IM 9"),
    edges: [BrokenEdge { label: "B", side: :top }, BrokenEdge { label: "A", side: :left }],
  }

  expect broken_by("zainab", db => db.correct(1, swapped)) == ""
  expect broken_by("zainab", db => db.correct(each(2, 3), swapped))
    == "an edge isn't shifted while a test of it has a result"
}

test "an edge that's shifted or removed gets a new revision, which never goes back" {
  var corrected = fragment_numbered("IM 1")
  if each(true, false) { corrected.edges[1].side = :right } else { corrected.edges.truncate(1) }
  expect broken_by("zainab", db => db.fragments.put(1, corrected))
    == "an edge that's shifted or removed gets a new revision"

  var before = sample_state()
  before.correct(1, corrected)
  expect broken_from(before, "zainab", db => db.edge_revisions.remove((1, "B")))
    == "an edge's revision never goes back"
}

test "a request names edges that are in the catalog" {
  expect broken_by("cy", db => db.tests.put(pair_of("1A-3B"), asked_by(["cy"]))) == ""
  missing = each(pair_of("1A-3Z"), pair_of("1Z-3A"), pair_of("1A-9A"))
  expect broken_by("cy", db => db.tests.put(missing, asked_by(["cy"])))
    == "a request names edges that are in the catalog"
}

fn may_make_line(user_id: Str, askers: [Str]) -> Bool {
  broken_by(user_id, db => db.tests.put(pair_of("1A-2A"), asked_by(askers))) == ""
}

test "people only join the end of a line, or leave it themselves" {
  expect may_make_line("cy", ["ann", "bo", "cy"]) and may_make_line("ann", ["bo"])
  expect not may_make_line("cy", ["cy", "ann", "bo"])
  expect not may_make_line("cy", ["bo", "ann", "cy"])
  expect not may_make_line("cy", ["ann", "bo", "di"])
  expect not may_make_line("bo", ["bo", "ann"])
  expect not may_make_line("bo", ["ann", "bo", "bo"])
  expect not may_make_line(each("bo", "zainab"), ["bo"])
  expect broken_by("bo", db => db.tests.remove(pair_of("1A-2A"))) != ""
}

test "a test that has a result keeps its askers" {
  expect broken_by("di", db => db.tests.put(pair_of("2B-3A"), asked_by(["cy", "di"])))
    == "a test that has a result keeps its askers"
  expect broken_by("cy", db => db.tests.remove(pair_of("2B-3A")))
    == "a test that has a result keeps its askers"
}

// Cy and Zainab each have `untried` requests with no result, and Cy has one with a result too.
fn state_with_untried(untried: Int) -> State {
  var before = sample_state()
  for n in 1..untried {
    before.tests.insert(pair_of("1A-{n + 3}A"), asked_by(["cy", "zainab"]))
  }

  before.tests.put(pair_of("2B-3B"), asked_by(["cy", "zainab"]))
  before
}

fn may_ask_again(user_id: Str, untried: Int) -> Bool {
  before = state_with_untried(untried)
  broken_from(before, user_id, db => db.tests.put(pair_of("1B-3B"), asked_by([user_id]))) == ""
}

test "a scholar only asks while they're within their limit" {
  expect may_ask_again("cy", 499) and not may_ask_again("cy", 500)
  expect may_ask_again(each("ann", "zainab"), 500)
}

test "a scholar who is at their limit or over it may change a request, but not add one" {
  untried = each(500, 501)
  tx = saved_state.fake_tx("cy", Moment.epoch(), 0)
  (from, to) = (pair_of("2B-3B"), pair_of("2A-3B"))
  expect broken_from(state_with_untried(untried), "cy", db => db.change_ask(tx, from, to)) == ""
  expect not may_ask_again("cy", untried)
}

test "only a cataloger records or undoes a result" {
  expect broken_by("zainab", db => force_result(edit db, pair_of("1A-2A"), :join, "ann")) == ""
  expect broken_by("ann", db => force_result(edit db, pair_of("1A-2A"), :join, "ann"))
    == "only a cataloger records or undoes a result"
  expect broken_by("cy", db => db.findings.remove(pair_of("2B-3A")))
    == "only a cataloger records or undoes a result"
}

test "only an open request gets a result" {
  closed = each(pair_of("1B-3B"), pair_of("2B-3A"), pair_of("2B-3B"))
  expect broken_by("zainab", db => force_result(edit db, closed, :mismatch, ""))
    == "only an open request gets a result"
}

test "a join is credited to its first asker" {
  expect broken_by("zainab", db => force_result(edit db, pair_of("1A-2A"), :join, "bo"))
    == "a join is credited to its first asker"
}

test "an edge joins at most one other, even if both joins come in one change" {
  var before = sample_state()
  rival = each(pair_of("1A-3B"), pair_of("1B-2A"), pair_of("2A-3B"))
  before.tests.insert(rival, asked_by(["bo"]))
  expect broken_from(before, "zainab", db => {
    force_result(edit db, pair_of("1A-2A"), :join, "ann")
    force_result(edit db, rival, :join, "bo", log_id: "3")
  }) == "an edge joins at most one other"
}

test "every result and every undoing is logged" {
  expect broken_by("zainab", db => db.findings.remove(pair_of("2B-3A")))
    == "every result and every undoing is logged"
  expect broken_by("zainab", db => {
    db.findings.remove(pair_of("2B-3A"))
    db.log.put("2", entry_by("zainab", pair_of("2B-3A"), :noted))
  }) == "every result and every undoing is logged"
}

test "the log only gains true entries, in the cataloger's own name" {
  (rule, joined) =
    ("the log only gains true entries, in the cataloger's own name", pair_of("2B-3A"))
  expect broken_by("zainab", db => db.log.remove("1")) == rule
  expect broken_by("zainab", db => db.log.put("1", entry_by("zainab", pair_of("1A-2A"), :undone)))
    == rule
  expect broken_by("zainab", db => db.log.put("2", entry_by("omar", joined, :recorded(:join))))
    == rule
  expect broken_by(
    "zainab",
    db => db.log.put("2", entry_by("zainab", joined, :recorded(:mismatch))),
  ) == rule
  expect broken_by("cy", db => db.log.put("2", entry_by("cy", joined, :recorded(:join)))) == rule
  expect broken_by("zainab", db => db.log.put("2", entry_by("zainab", joined, :undone))) == rule

  expect broken_by("zainab", db => db.log.put("2", entry_by("zainab", joined, :noted))) == ""
  expect broken_by("cy", db => db.log.put("2", entry_by("cy", joined, :noted))) == rule
  missing = pair_of("1A-2Z")
  expect broken_by("zainab", db => db.log.put("2", entry_by("zainab", missing, :noted))) == rule
}

test "an earlier release's log entry is read as the result or the undoing that it was" {
  (verdict, kind) =
    each<(Verdict?, LogKind)>((some(:mismatch), :recorded(:mismatch)), (none, :undone))
  (pair, at, note) = (pair_of("1A-2A"), Moment.epoch() + 1h, Private(desk, Remarks("Worn")))
  expect LogEntry.upgrade(LogEntryV1 { pair, verdict, cataloger_id: "zainab", at, note })
    == LogEntry { pair, kind, cataloger_id: "zainab", at, note }
}

// Makes a move in this user's name.
fn force_move(edit db: State, user_id: Str, ids: [FragmentId], to: Holder) {
  db.move(saved_state.fake_tx(user_id, Moment.epoch(), 0), ids, to)
}

// Omar has IM 1.
fn state_with_piece_out() -> State {
  var sample = sample_state()
  force_move(edit sample, "omar", [1], "omar")
  sample
}

test "a piece makes a trip each time it leaves the store, and none if it's taken over" {
  var db = sample_state()
  holders: List<Holder> = ["omar", "omar", "zainab", none, none, "zainab", "omar"]
  for hour, to in holders {
    db.move(saved_state.fake_tx("zainab", Moment.epoch() + 1h * hour, 1), [1, 1], to)
  }

  left_at = Moment.epoch() + 5h
  expect db.read_place(1) == Place { holder: "omar", move_count: 5, trips: 2, left_at }
  expect db.read_place(2) == Place {} and db.moves.size() == 5
}

test "only a cataloger moves a piece" {
  expect broken_by("zainab", db => force_move(edit db, "zainab", [1], "zainab")) == ""
  expect broken_by("ann", db => force_move(edit db, "ann", [1], "ann"))
    == "only a cataloger moves a piece"
}

test "a place and its trips only change by a new move" {
  (before, rule) = (state_with_piece_out(), "a place and its trips only change by a new move")
  expect broken_from(before, "zainab", db => db.places.remove(1)) == rule
  expect broken_from(before, "zainab", db => {
    db.places.put(1, Place { ..before.read_place(1), holder: "zainab" })
  }) == rule

  expect broken_from(before, "zainab", db => {
    force_move(edit db, "zainab", [1], "zainab")
    db.places.put(1, Place { ..db.read_place(1), trips: 2 })
  }) == rule
}

test "moves are true, in the mover's name, and never rewritten" {
  before = state_with_piece_out()
  rule = "moves are true, in the mover's name, and never rewritten"
  move = Move { from: "omar", to: none, cataloger_id: "zainab", at: Moment.epoch() }
  expect broken_from(before, "zainab", db => db.moves.remove((1, 0))) == rule
  expect broken_from(before, "zainab", db => db.moves.put((1, each(0, 1)), move)) == rule
  expect broken_from(before, "zainab", db => force_move(edit db, "omar", [1], none)) == rule
  expect broken_from(before, "zainab", db => {
    force_move(edit db, "zainab", [1], none)
    db.moves.put((1, 1), Move { ..move, from: "zainab" })
  }) == rule
}

test "a piece goes to the store, or to its mover's bench" {
  to = each<Holder>(none, "zainab")
  expect broken_from(state_with_piece_out(), "zainab", db => force_move(edit db, "zainab", [1], to))
    == ""
  expect broken_by("zainab", db => force_move(edit db, "zainab", [1], "omar"))
    == "a piece goes to the store, or to its mover's bench"
}

test "no correction, request, result or note moves a piece" {
  kind = each(0..4)
  expect broken_by("zainab", db => {
    force_move(edit db, "zainab", [1], "zainab")
    match kind {
      0 => db.fragments.put(1, fragment_numbered("IM 9"))
      1 => db.tests.put(pair_of("1B-3B"), asked_by(["zainab"]))
      2 => force_result(edit db, pair_of("1A-2A"), :mismatch, "")
      else => db.log.put("2", entry_by("zainab", pair_of("1A-2A"), :noted))
    }
  }) == "no correction, request, result or note moves a piece"
}

test "joined pieces are in the same place" {
  rule = "joined pieces are in the same place"
  expect broken_by("zainab", db => force_move(edit db, "zainab", [2, 3], "zainab")) == ""
  expect broken_by("zainab", db => force_move(edit db, "zainab", [each(2, 3)], "zainab")) == rule

  (before, pair) = (state_with_piece_out(), pair_of("1A-2A"))
  expect broken_from(before, "zainab", db => force_result(edit db, pair, :mismatch, "")) == ""
  expect broken_from(before, "zainab", db => force_result(edit db, pair, :join, "ann")) == rule
}

test "only a fragment in the catalog has a place" {
  expect broken_by("zainab", db => force_move(edit db, "zainab", [9], "zainab"))
    == "only a fragment in the catalog has a place"
}
