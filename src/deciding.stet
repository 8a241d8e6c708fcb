// Catalogers record results, and undo them.
import calls { Seen }
import server/backend { Staff, Tx }
import ../share/fragments { Remarks }
import ../share/pairs { Pair }
import ../share/results { EdgeRevisions, Status, Verdict }
import ../share/typing
import ./naming
import ./state { State }

// A test as a cataloger saw it when they decided. Their screen may be out of date, so the page
// passes this back, and the mutation refuses if any of it has changed.
pub data Standing { key pair: Pair, status: Status, revision: Int }

pub fn standing(db: State, pair: Pair) -> Standing {
  Standing { pair, status: db.status(pair), revision: db.revision(pair) }
}

spec fn is_current(db: State, seen: Standing) -> Bool {
  seen.status == db.status(seen.pair) and seen.revision == db.revision(seen.pair)
}

pub fn edge_revisions(db: State, pair: Pair) -> EdgeRevisions {
  EdgeRevisions { first: db.edge_revision(pair.first), second: db.edge_revision(pair.second) }
}

// `card_revisions` are from when the test's card appeared, whereas `seen` follows the screen.
// allow(mass-assignment): the pair only finds a row.
export mutation record(
  _: Staff,
  edit db: State,
  edit tx: Tx,
  seen: Seen<Standing>,
  card_revisions: EdgeRevisions,
  verdict: Verdict,
  note: Remarks,
) {
  spec pair = seen.value.pair
  claim succeeds
    == (old is_current(db, seen.value)
      and card_revisions.first == old db.edge_revision(pair.first)
      and card_revisions.second == old db.edge_revision(pair.second)
      and not old db.line(pair).is_empty()
      and seen.value.status.is_open
      and (verdict is not :join or old db.has_in_one_place(pair)))
  claim if succeeds { db.findings.row(pair)?.verdict == verdict }
  claim if succeeds { db.has_logged(old db, pair, :recorded(verdict), note) }
  claim db.findings.differs_only_at(old db.findings, pair)

  check_unchanged(db, seen)
  check_unshifted(db, seen.value.pair, card_revisions)
  db.record(edit tx, seen.value.pair, verdict, note)
}

// allow(mass-assignment): the pair only finds a row.
export mutation undo(_: Staff, edit db: State, edit tx: Tx, seen: Seen<Standing>, reason: Remarks) {
  spec pair = seen.value.pair
  claim succeeds
    == (old is_current(db, seen.value)
      and old db.findings.has(pair)
      and not typing.looks_blank(reason))
  claim if succeeds {
    not db.findings.has(pair) and db.has_logged(old db, pair, :undone, reason)
  }

  claim db.findings.differs_only_at(old db.findings, pair)

  if typing.looks_blank(reason) {
    fail calls.invalid("Say why it's being undone.", field: "reason")
  }

  check_unchanged(db, seen)
  db.undo(edit tx, seen.value.pair, reason)
}

fn check_unchanged(db: State, seen: Seen<Standing>) {
  current = standing(db, seen.value.pair)
  message = "Nothing was saved, because this test has changed since you saw it. Its status is now “{current.status.title}”."
  seen.check_unchanged(current, message: message)
}

fn check_unshifted(db: State, pair: Pair, card_revisions: EdgeRevisions) {
  current = edge_revisions(db, pair)
  if current == card_revisions { return }
  if not db.has_edges(pair) {
    fail calls.invalid("One of those edges isn't in the catalog.")
  }

  var shifted = List<Text>()
  if current.first != card_revisions.first { shifted.push(naming.edge(db, pair.first).title()) }
  if current.second != card_revisions.second { shifted.push(naming.edge(db, pair.second).title()) }
  (edges, verb) = (shifted.join(" and "), if shifted.size == 1 { "has" } else { "have" })
  message = "Nothing was saved, because {edges} {verb} been moved by a correction since this card appeared. Check what you tried, and then record the result."
  fail calls.invalid(message).with_code(current.refusal_code())
}
