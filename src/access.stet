// Who may see what. Everyone who is signed in may read the catalog. What's for the desk alone is
// read through a function here that takes `Staff`, which only a cataloger's call is given.
import calls
import server/backend { Staff }
import server/private_rows { Private }
import ../share/fragments { FragmentId, Shelf }
import ./state { Fragment, State, desk }

pub fn fragment(db: State, id: FragmentId) -> Fragment {
  db.fragments.get(id) else fail calls.not_found("There's no such fragment in the catalog.")
}

pub fn shelf(staff: Staff, kept: Fragment) -> Shelf { internal(staff, kept.stored_shelf(staff)) }

pub fn internal<T>(_: Staff, stored: Private<T>) -> read T {
  from stored

  stored.read(private_rows.read_as(desk)) else panic("only the desk owns private rows")
}
