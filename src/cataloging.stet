// Catalogers add fragments to the catalog, and correct them.
import calls { Edit }
import server/backend { Staff }
import ../share/entries { Entry, Labels }
import ../share/fragments { BrokenEdges, FragmentId }
import ../share/pairs { Edge }
import ./access
import ./naming
import ./state { Fragment, State, number_key }

export mutation add(staff: Staff, edit db: State, entry: Entry) -> FragmentId {
  id = db.fragments.size() + 1  // No fragment is ever removed, so this one is free.
  db.fragments.insert(id, checked(staff, db, id, entry, []))
  id
}

export query entry(staff: Staff, db: State, id: FragmentId) -> Entry {
  entry_for(staff, access.fragment(db, id))
}

export mutation update(staff: Staff, edit db: State, id: FragmentId, change: Edit<Entry>) -> Entry {
  saved = access.fragment(db, id)
  corrected = checked(staff, db, id, change.over(entry_for(staff, saved)), saved.edges)
  check_labels_stay(staff, db, id, saved, corrected)
  if db.result_shifted_by(id, saved.edges, corrected.edges) is some(tried) {
    (label, test) = (tried.edge_on(id).label, naming.pair(db, tried).title())
    fail calls.invalid(
      "Edge {label} has been tried, so it can't be moved. First undo the result of {test}."
    )
  }

  db.correct(id, corrected)
  entry_for(staff, corrected)
}

fn check_labels_stay(
  staff: Staff,
  db: State,
  id: FragmentId,
  saved: Fragment,
  corrected: Fragment,
) {
  claim if succeeds and db.is_valid() and identical(db.fragments.row(id), some(saved)) {
    db.has_asked_labels(id, corrected.edges)
  }

  for edge in saved.edges {
    is_named = db.is_asked_about(staff, Edge { fragment: id, label: edge.label })
    if is_named and not corrected.has_edge(edge.label) {
      fail calls.invalid("A request names edge {edge.label}, so it has to keep that label.")
    }
  }
}

fn entry_for(staff: Staff, fragment: Fragment) -> Entry {
  shelf = access.shelf(staff, fragment)
  Entry { details: fragment.details, shelf, labels: Labels.of(fragment.edges) }
}

fn checked(staff: Staff, db: State, id: FragmentId, entry: Entry, saved: BrokenEdges) -> Fragment {
  check_number(db, id, entry.details.number)
  edges = entry.labels.edges(saved: saved) catch problem { fail calls.invalid(problem.message) }
  Fragment(staff, entry.details, edges, entry.shelf)
}

fn check_number(db: State, id: FragmentId, number: Str) {
  key = number_key(number)
  if key.is_empty() {
    fail calls.invalid("Enter a museum number.", field: "details.number")
  }

  holders = db.fragments.all_with_key(it => it.number, key).keys()
  other = holders.first_where(holder => holder != id) else return
  message = "{access.fragment(db, other).details.number} is already in the catalog."
  fail calls.invalid(message, field: "details.number")
}
