// An invented collection, for the scenes that use the page, and for screenshots.
import server/scenarios { TestClient, wait }
import ../../share/entries { Entry, Labels }
import ../../share/fragments { Details, MuseumNumber, Remarks }
import ../cataloging
import ./accounts { joined }
import ./decisions { decide, make_join }
import ./desks { open_desk }
import ./requests { ask }

// Zainab is the cataloger.
pub data Museum { zainab: TestClient, layla: TestClient, tom: TestClient }

// Fragments 1 to 4 are one group, 7 and 8 another, and 10 and 11 a whole tablet. Four tests are
// waiting, one is ruled out, one is uncertain and one is a mismatch.
pub fn sample_museum() -> Museum {
  (zainab, layla, tom) = (open_desk(0), joined("Layla"), joined("Tom"))
  for entry in sample_entries() { _ = zainab.send(Server.cataloging.add(entry)) }

  ask(tom, "1A-9C", reason: "The ruling continues, and both are by a left-leaning hand.")
  make_join(zainab, layla, "1A-2C")
  wait(1m)
  ask(tom, "1B-3A")
  decide(zainab, "1B-3A", :join, "Tight fit. Salt bloom on the reverse, so lift it from below.")
  wait(1m)
  make_join(zainab, layla, "1C-4A")
  make_join(zainab, layla, "3B-4D")
  wait(1m)
  make_join(zainab, tom, "7B-8A")
  wait(1m)
  make_join(zainab, layla, "10A-11A")
  ask(layla, "2B-9A", reason: "The lament for Enkidu should go on here.")
  decide(zainab, "2B-9A", :uncertain, "Surfaces too worn to lock. Try again after cleaning.")
  ask(tom, "4C-12A")
  decide(zainab, "4C-12A", :mismatch, "Different thickness.")

  ask(layla, "2B-5A", reason: "Line 14 breaks off at the sign that opens this piece.")
  wait(1m)
  ask(tom, "5A-2B", reason: "Same clay and the same column width.")
  ask(tom, "2B-6A", reason: "Found in the same niche of the library.")
  ask(layla, "3C-6A")
  ask(tom, "8B-12B", reason: "The total matches the entries above it.")
  Museum { zainab, layla, tom }
}

fn sample_entries() -> List<Entry> {
  [
    epic(
      "IM 124501",
      Labels { right: "A", bottom: "B C" },
      "Upper left corner. Opening of the lament for Enkidu, 14 lines.",
    ),
    epic(
      "IM 124517",
      Labels { bottom: "B", left: "C" },
      "Upper right corner, with the ends of 11 lines.",
    ),
    epic(
      "IM 124522",
      Labels { top: "A", right: "B", bottom: "C" },
      "Left edge. Nine lines, with a ruling after the fourth.",
    ),
    epic(
      "IM 124530",
      Labels { top: "A", right: "B", bottom: "C", left: "D" },
      "Flake from the middle of the obverse.",
      is_fragile: true,
    ),
    epic(
      "IM 124544",
      Labels { top: "A", bottom: "B", left: "C" },
      "Right edge. The craftsmen are called to make a statue.",
    ),
    epic(
      "IM 124560",
      Labels { top: "A", right: "B" },
      "Lower corner, with part of a colophon.",
      is_fragile: true,
    ),
    account("IM 58410", Labels { bottom: "B" }, "Barley rations for weavers, top of the tablet."),
    account(
      "IM 58433",
      Labels { top: "A", bottom: "B" },
      "Barley rations, eight entries and a seal impression.",
    ),
    epic(
      "IM 124571",
      Labels { top: "A", right: "B", left: "C" },
      "Worn flake with parts of six lines.",
    ),
    account("IM 61002", Labels { right: "A" }, "Receipt for sheep, left half."),
    account("IM 61019", Labels { left: "A" }, "Receipt for sheep, right half, with the year name."),
    account("IM 58467", Labels { top: "A B" }, "Foot of an account, with a total and a date."),
  ]
}

fn epic(
  number: MuseumNumber,
  labels: Labels,
  description: Remarks,
  is_fragile: Bool = false,
) -> Entry {
  details = Details {
    number,
    period: :neo_babylonian,
    genre: :literary,
    findspot: "Sippar",
    description,
    is_fragile,
  }

  Entry { details, shelf: "Cabinet 12, drawer 3", labels }
}

fn account(number: MuseumNumber, labels: Labels, description: Remarks) -> Entry {
  details = Details {
    number,
    period: :ur_iii,
    genre: :administrative,
    findspot: "Nippur",
    description,
  }

  Entry { details, shelf: "Cabinet 4, drawer 9", labels }
}
