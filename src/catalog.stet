// The catalog, as everyone who is signed in sees it.
import fields
import extra/data_table { Query, ServerPage }
import extra/text_order
import server/backend { User }
import ../share/fragments { BrokenEdge, Details, FragmentId }
import ../share/groups { Group }
import ../share/pairs { Edge, NamedPair }
import ../share/results { Join, Verdict }
import ../share/searches { ListQuery, SearchText }
import ./access
import ./grouping
import ./naming
import ./searching { Search }
import ./state { Finding, Fragment, State, number_key }

pub data Listing { key id: FragmentId, details: Details, edge_count: Int, free_count: Int }

pub Listing is fields.Fields

export query list(_: User, db: State, query: ListQuery) -> ServerPage<Listing> {
  (periods, genres) = (query.filter_values("period"), query.filter_values("genre"))
  var found = matching(db, Search(query))
  found.retain(it => periods.is_empty() or periods.has(it.details.period.name))
  found.retain(it => genres.is_empty() or genres.has(it.details.genre.name))

  order = query.order("number")
  match order.field {
    "period" => found.sort_by(it => Int(it.details.period))
    "genre" => found.sort_by(it => it.details.genre.title)
    "findspot" => text_order.sort_by(edit found, it => it.details.findspot)
    else => {}
  }

  if order.is_descending { found.reverse() }
  query.page_of(found)
}

const suggestion_count = 10

// A fragment whose whole number was typed comes first.
export query suggest(_: User, db: State, typed: SearchText) -> List<Listing> {
  var found = matching(db, Search(Query { search: typed }))
  typed_key = number_key(typed)
  found.sort_by(it => number_key(it.details.number) != typed_key)
  found.truncate(suggestion_count)
  found
}

pub data EdgeState { edge: BrokenEdge, join: Join? }

// A test of this fragment that didn't end in a join.
pub data Tried { test: NamedPair, verdict: Verdict, at: Moment }

pub data Record {
  id: FragmentId,
  details: Details,
  photo_added_at: Moment?,
  edges: List<EdgeState>,
  group: Group,
  tried: List<Tried>,
}

export query record(_: User, db: State, id: FragmentId) -> Record { record_of(db, id) }

export query record_if_any(_: User, db: State, id: FragmentId?) -> Record? {
  if id is some(chosen) and db.fragments.has(chosen) { record_of(db, chosen) } else { none }
}

fn record_of(db: State, id: FragmentId) -> Record {
  claim if db.is_valid() { succeeds == db.fragments.has(id) }
  claim if succeeds and db.is_valid() {
    result.group.has(id) and grouping.is_group(db, result.group)
  }

  // Each edge is shown with the join that stands there, or as free if there's none.
  claim if succeeds {
    db.fragments.row(id) is some(saved) and result.edges.map(it => it.edge) == saved.edges
  }

  claim if succeeds {
    every shown in result.edges {
      edge = Edge { fragment: id, label: shown.edge.label }
      if shown.join is some(join) {
        db.is_joined(join.test.pair) and join.test.pair.has(edge)
      } else {
        not db.is_taken(edge)
      }
    }
  }

  fragment = access.fragment(db, id)
  edges = fragment.edges.map(edge => EdgeState {
    edge,
    join: naming.join_at(db, Edge { fragment: id, label: edge.label }),
  })

  Record {
    id,
    details: fragment.details,
    photo_added_at: db.photos.get(id)?.added_at,
    edges,
    group: grouping.group_of(db, id),
    tried: tried(db, id),
  }
}

// Gives the newest first.
fn tried(db: State, id: FragmentId) -> List<Tried> {
  var found = List<Tried>()
  for row in db.findings.all_with_key(it => it.fragment, id) {
    Finding { verdict, at, .. } = row.value()
    if verdict is not :join {
      found.push(Tried { test: naming.pair(db, row.key()), verdict, at })
    }
  }

  found.sorted_by(it => it.at).reversed()
}

// Gives them in the order of their museum numbers.
fn matching(db: State, search: Search) -> List<Listing> {
  var found = List<Listing>()
  for row in db.fragments.all() {
    fragment = row.value()
    details = fragment.details
    if search.finds([details.number], "{details.findspot} {details.description}") {
      found.push(listing(db, row.key(), fragment))
    }
  }

  text_order.sort_by(edit found, it => it.details.number)
  found
}

fn listing(db: State, id: FragmentId, fragment: Fragment) -> Listing {
  free_count = fragment.edges.count(it => not db.is_taken(Edge { fragment: id, label: it.label }))
  Listing { id, details: fragment.details, edge_count: fragment.edges.size, free_count }
}
