// The catalog, as everyone who is signed in sees it.
import fields
import text_search
import extra/data_table { Query, ServerPage }
import extra/text_order
import server/backend { User }
import ../share/fragments { Details, FragmentId }
import ./state { State, number_key }

pub data Listing { key id: FragmentId, details: Details, edge_count: Int }

pub Listing is fields.Fields

export query list(_: User, db: State, query: Query) -> ServerPage<Listing> {
  (periods, genres) = (query.filter_values("period"), query.filter_values("genre"))
  var found = search(db, query.search_words())
  found.retain(it => periods.is_empty() or periods.has(it.details.period.name))
  found.retain(it => genres.is_empty() or genres.has(it.details.genre.name))

  order = query.order("number")
  match order.field {
    "period" => found.sort_by(it => Int(it.details.period))
    "genre" => found.sort_by(it => it.details.genre.title)
    "findspot" => text_order.sort_by(edit found, it => it.details.findspot)
    else => {}
  }

  if order.is_descending { found.reverse() }
  query.page_of(found)
}

// Returns the fragments that have all of the words, in the order of their museum numbers.
fn search(db: State, words: [Text]) -> List<Listing> {
  var found = List<Listing>()
  for row in db.fragments.all() {
    fragment = row.value()
    if words.all(word => mentions(fragment.details, word)) {
      found.push(Listing {
        id: row.key(),
        details: fragment.details,
        edge_count: fragment.edges.size,
      })
    }
  }

  text_order.sort_by(edit found, it => it.details.number)
  found
}

fn mentions(details: Details, word: Str) -> Bool {
  text_search.contains(number_key(details.number), word)
    or text_search.contains(details.findspot, word)
    or text_search.contains(details.description, word)
}
