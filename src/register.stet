// Every test that anyone has asked for, whatever its status, for catalogers to look through.
import fields
import extra/data_table { ServerPage }
import server/backend { Staff }
import ../share/pairs { NamedPair, Pair }
import ../share/results { Status }
import ../share/searches { ListQuery }
import ./account
import ./naming
import ./searching { Search }
import ./state { State }

// `askers` are in line for the credit, and `asked_at` is the date of the oldest request.
pub data Registered {
  test: NamedPair,
  test_code: Text,
  status: Status,
  askers: List<Text>,
  asked_at: Moment,
}

pub Registered is fields.Fields

export query list(staff: Staff, db: State, query: ListQuery) -> ServerPage<Registered> {
  (statuses, search) = (query.filter_values("status"), Search(query))
  pairs =
    db.all_pairs(staff).filter(pair => statuses.is_empty() or statuses.has(db.status(pair).name))
  var found = pairs.map(pair => registered(staff, db, pair))
  found.retain(it => is_found(it, search))

  order = query.order("-asked")
  found.sort_by(it => it.asked_at)
  if order.field == "status" { found.sort_by(it => Int(it.status)) }
  if order.is_descending { found.reverse() }
  query.page_of(found)
}

fn registered(staff: Staff, db: State, pair: Pair) -> Registered {
  Registered {
    test: naming.pair(db, pair),
    test_code: db.test_code(staff, pair),
    status: db.status(pair),
    askers: db.asks(staff, pair).map(ask => account.name_of(db, ask.asker_id)),
    asked_at: db.asked_at(staff, pair),
  }
}

fn is_found(row: Registered, search: Search) -> Bool {
  numbers: [Str] = [row.test.first.number, row.test.second.number]
  search.finds(numbers, "{row.test.title()} {row.askers.join(" ")}")
}
