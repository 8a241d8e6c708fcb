// The desk's log, with its handling notes, and each piece's moves, newest first. All of it is for
// catalogers only.
import calls
import fields
import extra/data_table { ServerPage }
import server/backend { Staff, Tx }
import ../share/fragments { FragmentId, Remarks }
import ../share/pairs { Edge, NamedPair, Pair }
import ../share/places { NamedPlace }
import ../share/results { LogKind }
import ../share/searches { ListQuery }
import ../share/typing
import ./access
import ./account
import ./naming
import ./searching { Search }
import ./state { State }

pub data LogLine {
  key id: Text,
  test: NamedPair,
  test_code: Text,
  kind: LogKind,
  cataloger: Text,
  at: Moment,
  note: Text,
}

pub LogLine is fields.Fields

// `from` and `to` each name a bench's owner, or are none for the store.
pub data MoveLine { from: Text?, to: Text?, cataloger: Text, at: Moment }

// What the desk knows of one fragment.
pub data File { shelf: Text, lines: List<LogLine>, place: NamedPlace, moves: List<MoveLine> }

export query log(staff: Staff, db: State, query: ListQuery) -> ServerPage<LogLine> {
  search = Search(query)
  var ids = db.log.all().reversed().keys()
  if not search.is_empty() { ids.retain(id => is_found(line(staff, db, id), search)) }
  page = query.page_of(ids)
  ServerPage { rows: page.rows.map(id => line(staff, db, id)), total: page.total, query }
}

export query file(staff: Staff, db: State, id: FragmentId) -> File {
  shelf = Text(access.shelf(staff, access.fragment(db, id)))
  moves = db.moves_of(staff, id).map(move => MoveLine {
    from: move.from.map(holder => account.name_of(db, holder)),
    to: move.to.map(holder => account.name_of(db, holder)),
    cataloger: account.name_of(db, move.cataloger_id),
    at: move.at,
  })

  File { shelf, lines: of_fragments(staff, db, [id]), place: naming.place(staff, db, id), moves }
}

// A note decides nothing, so it's saved whatever has become of its test since it was begun.
// allow(mass-assignment): any cataloger may write a note on any pair.
export mutation add_note(_: Staff, edit db: State, edit tx: Tx, pair: Pair, note: Remarks) {
  claim succeeds
    == (old db.lists(pair.first) and old db.lists(pair.second) and not typing.looks_blank(note))
  claim if succeeds { db.has_logged(old db, pair, :noted, note) }

  // No result, credit or request changes, and nor does what a colleague's decision is checked by.
  claim identical(db.findings, old db.findings)
  claim every test: Pair {
    db.line(test) == old db.line(test)
      and db.status(test) == old db.status(test)
      and db.revision(test) == old db.revision(test)
  }

  claim every edge: Edge { db.edge_revision(edge) == old db.edge_revision(edge) }

  if typing.looks_blank(note) { fail calls.invalid("Write the note first.", field: "note") }
  if not db.has_edges(pair) {
    fail calls.invalid("One of those edges isn't in the catalog.")
  }

  db.add_note(edit tx, pair, note)
}

// The lines that have something to say about handling these fragments.
pub fn notes_on(staff: Staff, db: State, fragments: [FragmentId]) -> List<LogLine> {
  of_fragments(staff, db, fragments).filter(it => not it.note.is_blank())
}

fn of_fragments(staff: Staff, db: State, fragments: [FragmentId]) -> List<LogLine> {
  ids = fragments.flat_map(id => db.log.all_with_key(it => it.fragment, id).keys())
  Set.of(ids).keys().sorted().reversed().map(id => line(staff, db, id))
}

pub fn of_test(staff: Staff, db: State, pair: Pair) -> List<LogLine> {
  db.log.all_with_key(it => it.pair, pair).reversed().keys().map(id => line(staff, db, id))
}

fn line(staff: Staff, db: State, id: Str) -> LogLine {
  entry = db.log.get(id) else panic("the id came from the log")
  LogLine {
    id,
    test: naming.pair(db, entry.pair),
    test_code: db.test_code(staff, entry.pair),
    kind: entry.kind,
    cataloger: account.name_of(db, entry.cataloger_id),
    at: entry.at,
    note: access.internal(staff, entry.note),
  }
}

fn is_found(line: LogLine, search: Search) -> Bool {
  numbers: [Str] = [line.test.first.number, line.test.second.number]
  search.finds(numbers, "{line.test.title()} {line.cataloger} {line.note}")
}
