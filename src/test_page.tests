import test_tabs { css }
import server/scenarios
import ../share/entries { Labels }
import ./main { play }
import ./helpers/accounts { invited, joined }
import ./helpers/catalog_entries { relabel }
import ./helpers/desks { open_desk }
import ./helpers/pages { page_of }
import ./helpers/requests { ask, withdraw_from }

test "a test's page outlasts its last request, and even its edge" with scenarios, test_tabs {
  play(() => {
    (zainab, ann, (omar, _)) = (open_desk(8), joined("ann"), invited("omar", :cataloger))
    ask(ann, "7A-8C")
    address = page_of(zainab, "7A-8C")
    withdraw_from(ann, "7A-8C")

    tab = zainab.open_tab(address)
    expect tab.is_visible("Nobody is asking for this test.")
    expect tab.texts(css(".test button")) == ["Save note only"]
    expect tab.texts(css(".fetch small")) == ["No shelf recorded", "No shelf recorded"]
    tab.type(css("textarea"), "dusty")
    tab.click("Save note only")

    without_a = Labels { right: "B", bottom: "C", left: "D" }
    expect relabel(omar, 7, without_a) == without_a
    tab.reload()
    expect tab.texts(css(".log p")) == ["dusty"]
    tab.type(css("textarea"), "still dusty")
    tab.click("Save note only")
    expect tab.is_visible("One of those edges isn't in the catalog.")

    tab.visit(address[..address.size - 1])
    expect tab.is_visible("There's no such test.")
  })
}
