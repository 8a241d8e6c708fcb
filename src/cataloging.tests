import test_tabs { css }
import server/scenarios
import ../share/entries { Labels }
import ./main { play }
import ./helpers/accounts { joined, signed_in }
import ./helpers/catalog_entries { add_fragment, plain_entry, relabel }
import ./helpers/desks { open_desk }
import ./helpers/requests { ask }

test "a museum number is taken however it's typed" with scenarios {
  play(() => {
    admin = signed_in("admin")
    _ = add_fragment(admin, "IM 55357")
    for number in ["IM 55357", "im55357", " IM  55 357"] {
      expect add_fragment(admin, number) fails e
        and e.message == "IM 55357 is already in the catalog."
    }

    expect add_fragment(admin, "IM 55357a") == 2
  })
}

test "a scholar can't add a fragment" with scenarios {
  play(() => {
    expect add_fragment(joined("ann"), "IM 1") fails e and e.kind is :forbidden
  })
}

test "an edge may be shifted or removed, but one that a request names keeps its label"
    with scenarios {
  play(() => {
    zainab = open_desk(2)
    ask(joined("ann"), "1C-2A")
    expect relabel(zainab, 1, Labels { left: "c e" }) == Labels { left: "C, E" }
    expect relabel(zainab, 2, Labels { top: "B" }) fails e
      and e.message == "A request names edge A, so it has to keep that label."
  })
}

test "a correction can't take another's number, or overwrite a newer one" with scenarios {
  play(() => {
    zainab = open_desk(2)
    saved = zainab.send(Server.cataloging.entry(1))
    expect zainab.send(Server.cataloging.update(1, Edit.of(saved, plain_entry("im 2")))) fails e
      and e.message == "IM 2 is already in the catalog."

    _ = relabel(signed_in("admin"), 1, Labels { top: "X" })
    reshelved = Entry { ..saved, shelf: "Drawer 9" }
    expect zainab.send(Server.cataloging.update(1, Edit.of(saved, reshelved))) fails e
      and e.code == "changed_elsewhere"
  })
}

test "a cataloger adds a fragment, is told of a mistake, and corrects it later"
    with scenarios, test_tabs {
  play(() => {
    zainab = open_desk(1)
    tab = zainab.open_tab("/fragments")
    tab.click("Add a fragment")
    tab.type("Museum number", "im 1")
    tab.type("Period", "kassite")
    tab.type("Top", "a, b")
    expect tab.texts(css(".edge-tag")) == ["A", "B"]
    tab.type("Left", "b")
    tab.click("Save")
    expect tab.is_visible("IM 1 is already in the catalog.")
    tab.type("Museum number", "IM 2")
    tab.click("Save")
    expect tab.is_visible("Two edges have the label B.")
    tab.type("Left", "c")
    tab.click("Save")
    expect tab.address() == "/fragments/2" and tab.texts(css(".edge-label")) == ["A", "B", "C"]

    tab.click("Edit")
    expect tab.value("Top") == "A, B"
    tab.type("Findspot", "Dur-Kurigalzu")
    tab.click("Save")
    expect tab.is_visible("Kassite · Unidentified · Dur-Kurigalzu")
  })
}

test "a scholar isn't offered the catalog's forms, and can't open them" with scenarios, test_tabs {
  play(() => {
    (_, tab) = (open_desk(1), joined("ann").open_tab("/fragments"))
    expect not tab.is_visible("Add a fragment")
    for address in ["/fragments/new", "/fragments/1/edit"] {
      tab.visit(address)
      expect tab.count(css("form")) == 0
    }
  })
}

// A number that's pasted from a paper, or typed beside Arabic, has characters that don't show.
test "a museum number is taken whatever its spaces, marks and digits" with scenarios {
  number = each("IM\u{a0}55357", "IM\t55357", "\u{200f}IM 55357", "IM ٥٥٣٥٧")
  play(() => {
    admin = signed_in("admin")
    _ = add_fragment(admin, "IM 55357")
    expect add_fragment(admin, number) fails e
      and e.message == "IM 55357 is already in the catalog."
  })
}

test "a museum number has to have something that shows" with scenarios {
  play(() => {
    expect add_fragment(signed_in("admin"), "\u{200f}") fails e and e.field == "details.number"
  })
}

test "an edge's label has no spaces or marks that don't show" with scenarios {
  play(() => {
    zainab = open_desk(1)
    expect relabel(zainab, 1, Labels { top: "A\u{a0}B,\u{200f} C" }) == Labels { top: "A, B, C" }
    expect relabel(zainab, 1, Labels { top: "A", left: "A\u{200f}" }) fails e
      and e.message == "Two edges have the label A."
  })
}
