// Catalogers add fragments to the catalog.
import calls
import server/backend { Staff }
import server/private_rows { Private }
import ../share/entries { Entry }
import ../share/fragments { FragmentId }
import ./state { Fragment, State, desk, number_key }

export mutation add(_: Staff, edit db: State, entry: Entry) -> FragmentId {
  id = db.fragments.size() + 1  // No fragment is ever removed, so this one is free.
  db.fragments.insert(id, checked(db, id, entry))
  id
}

fn checked(db: State, id: FragmentId, entry: Entry) -> Fragment {
  number = entry.details.number
  if db.fragments.find(it => it.number, number_key(number)) is some((other_id, other))
      and other_id != id {
    message = "{other.details.number} is already in the catalog."
    fail calls.invalid(message, field: "details.number")
  }

  edges = entry.labels.edges() catch problem { fail calls.invalid(problem.message) }
  Fragment { details: entry.details, edges, shelf: Private(desk, entry.shelf) }
}
