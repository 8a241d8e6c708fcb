// Links to the desk's screens.
import /share/fragments { FragmentId }

// Any of a group's fragments finds its tray.
pub fn of_tray(fragment: FragmentId) -> Href { "/desk/trays/{fragment}" }

pub fn of_bench(owner_id: Str) -> Href { "/desk/benches/{owner_id}" }

// A test goes by its code, since no address may name both of its fragments.
pub fn of_test(code: Str) -> Href { "/desk/tests/{code}" }
