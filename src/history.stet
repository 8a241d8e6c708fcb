// The desk's log, with its handling notes, newest first. All of it is for catalogers only.
import fields
import extra/data_table { ServerPage }
import server/backend { Staff }
import ../share/fragments { FragmentId }
import ../share/pairs { NamedPair, Pair }
import ../share/results { Verdict }
import ../share/searches { ListQuery }
import ./access
import ./account
import ./naming
import ./searching { Search }
import ./state { State }

// `verdict` is none if a result was undone.
pub data LogLine {
  key id: Text,
  test: NamedPair,
  verdict: Verdict?,
  cataloger: Text,
  at: Moment,
  note: Text,
}

pub LogLine is fields.Fields

// What the desk knows of one fragment.
pub data File { shelf: Text, lines: List<LogLine> }

export query log(staff: Staff, db: State, query: ListQuery) -> ServerPage<LogLine> {
  search = Search(query)
  var ids = db.log.all().reversed().keys()
  if not search.is_empty() { ids.retain(id => is_found(line(staff, db, id), search)) }
  page = query.page_of(ids)
  ServerPage { rows: page.rows.map(id => line(staff, db, id)), total: page.total, query }
}

export query file(staff: Staff, db: State, id: FragmentId) -> File {
  shelf = Text(access.shelf(staff, access.fragment(db, id)))
  File { shelf, lines: of_fragments(staff, db, [id]) }
}

pub fn of_fragments(staff: Staff, db: State, fragments: [FragmentId]) -> List<LogLine> {
  ids = fragments.flat_map(id => db.log.all_with_key(it => it.fragment, id).keys())
  Set.of(ids).keys().sorted().reversed().map(id => line(staff, db, id))
}

pub fn of_test(staff: Staff, db: State, pair: Pair) -> List<LogLine> {
  db.log.all_with_key(it => it.pair, pair).reversed().keys().map(id => line(staff, db, id))
}

fn line(staff: Staff, db: State, id: Str) -> LogLine {
  entry = db.log.get(id) else panic("the id came from the log")
  LogLine {
    id,
    test: naming.pair(db, entry.pair),
    verdict: entry.verdict,
    cataloger: account.name_of(db, entry.cataloger_id),
    at: entry.at,
    note: access.internal(staff, entry.note),
  }
}

fn is_found(line: LogLine, search: Search) -> Bool {
  numbers: [Str] = [line.test.first.number, line.test.second.number]
  search.finds(numbers, "{line.test.title()} {line.cataloger} {line.note}")
}
