import server/scenarios { TestClient }
import ../share/entries { Labels }
import ../share/fragments { Details, MuseumNumber }
import ./account { joined, signed_in }
import ./main { play }
import ./people { invited }

// The edges are A, B, C and D, clockwise from the top.
pub fn plain_entry(number: Str) -> Entry {
  Entry {
    details: Details { number: MuseumNumber.of(number) else panic("not a museum number") },
    labels: Labels { top: "A", right: "B", bottom: "C", left: "D" },
  }
}

pub fn add_fragment(cataloger: TestClient, number: Str) -> FragmentId {
  cataloger.send(Server.cataloging.add(plain_entry(number)))
}

// Adds IM 1, IM 2 and so on, whose ids are their numbers, and returns a cataloger called Zainab.
pub fn open_desk(fragment_count: Int) -> TestClient {
  (zainab, _) = invited("zainab", :cataloger)
  for number in 1..=fragment_count { _ = add_fragment(zainab, "IM {number}") }
  zainab
}

test "a museum number is taken however it's typed" with scenarios {
  play(() => {
    admin = signed_in("admin")
    _ = add_fragment(admin, "IM 55357")
    for number in ["IM 55357", "im55357", " IM  55 357"] {
      expect add_fragment(admin, number) fails e
        and e.message == "IM 55357 is already in the catalog."
    }

    expect add_fragment(admin, "IM 55357a") == 2
  })
}

test "a scholar can't add a fragment" with scenarios {
  play(() => {
    expect add_fragment(joined("ann"), "IM 1") fails e and e.kind is :forbidden
  })
}
