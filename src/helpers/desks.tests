// The desks that scenes start from. samples.tests has a more lifelike one.
import server/scenarios { TestClient }
import ../../share/fragments { Shelf }
import ../cataloging
import ./accounts { invited, joined }
import ./catalog_entries { add_fragment, plain_entry }
import ./decisions { make_join }
import ./moves { take_out_now }
import ./requests { ask }

// Adds IM 1, IM 2 and so on, whose ids are their numbers, and returns a cataloger called Zainab.
pub fn open_desk(fragment_count: Int) -> TestClient {
  (zainab, _) = invited("zainab", :cataloger)
  for number in 1..=fragment_count { _ = add_fragment(zainab, "IM {number}") }
  zainab
}

// The same, but IM 1 is kept in Drawer 1 and so on, and only IM 5 is fragile.
pub fn open_shelved_desk(fragment_count: Int) -> TestClient {
  zainab = open_desk(0)
  for number in 1..=fragment_count {
    var entry = plain_entry("IM {number}")
    entry.shelf = Shelf.of("Drawer {number}") else panic("too long")
    entry.details.is_fragile = number == 5
    _ = zainab.send(Server.cataloging.add(entry))
  }

  zainab
}

pub data Desk { zainab: TestClient, omar: TestClient, ann: TestClient }

// IM 1 to IM 8 are in the store, and only IM 5 is fragile.
pub fn empty_desk() -> Desk {
  Desk { zainab: open_shelved_desk(8), omar: invited("omar", :cataloger).0, ann: joined("ann") }
}

// The tray for IM 1 fetches IM 1 to IM 5, of which the last two are joined.
pub fn busy_desk() -> Desk {
  desk = empty_desk()
  make_join(desk.zainab, desk.ann, "4B-5D")
  for test in ["1C-4A", "1A-2C", "1B-3D", "5B-6D", "2B-3A"] { ask(desk.ann, test) }

  desk
}

// The same, once Zainab has taken that tray out.
pub fn desk_with_tray_out() -> Desk {
  desk = busy_desk()
  take_out_now(desk.zainab, :tray(1))
  desk
}
