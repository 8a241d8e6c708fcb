import test_tabs { css }
import extra/data_table { Query }
import server/scenarios
import ./catalog
import ./history
import ./main { play }
import ./helpers/accounts { joined }
import ./helpers/decisions { decide }
import ./helpers/desks { open_desk }
import ./helpers/requests { ask }
import ./helpers/samples { sample_museum }

test "the desk's list has every test once, and finds those that are ruled out"
    with scenarios, test_tabs {
  play(() => {
    tab = sample_museum().zainab.open_tab("/desk")
    tab.click("All requests")
    expect tab.count(css("tbody tr")) == 13
    expect tab.texts(css("tbody a")).last() == "IM 124501 edge A with IM 124571 edge C"

    tab.type("Search", "124544 tom")
    test_tabs.wait(1s)
    expect tab.texts(css("tbody td"))[..3]
      == ["IM 124517 edge B with IM 124544 edge A", "Waiting", "Layla, then Tom"]
    tab.click("IM 124517 edge B with IM 124544 edge A")
    tab.back()
    tab.reload()
    expect tab.value("Search") == "124544 tom" and tab.count(css("tbody tr")) == 1

    tab.visit("/desk/register?filter=status:ruled_out")
    expect tab.count(css("tbody tr")) == 1
    tab.click("IM 124501 edge A with IM 124571 edge C")
    expect tab.is_visible("Ruled out by the join of IM 124501 edge A with IM 124517 edge C.")
    expect tab.texts(css("main form button")) == ["Save note only"]
    expect tab.count(css("main form input")) == 0
  })
}

test "the desk's list has the newest first, and is sorted by status either way"
    with scenarios, test_tabs {
  play(() => {
    (zainab, ann) = (open_desk(8), joined("ann"))
    for test in ["1A-2C", "3A-4C", "5A-6C", "7A-8C", "1A-3B"] { ask(ann, test) }
    decide(zainab, "1A-2C", :join)
    decide(zainab, "3A-4C", :mismatch)
    decide(zainab, "5A-6C", :uncertain)

    (tab, badges) = (zainab.open_tab("/desk/register"), css("tbody .badge"))
    expect tab.texts(badges) == ["Ruled out", "Waiting", "Uncertain", "Mismatch", "Joined"]
    tab.click(css("th button", text: "Status"))
    expect tab.texts(badges) == ["Waiting", "Uncertain", "Ruled out", "Mismatch", "Joined"]
    tab.click(css("th button", text: "Status"))
    expect tab.texts(badges) == ["Joined", "Mismatch", "Ruled out", "Uncertain", "Waiting"]
  })
}

test "the catalog, the desk's list and the log each find a number however it's typed"
    with scenarios {
  query = Query { search: each("IM 124530", "im124530", "IM ١٢٤٥٣٠", "\u{200f}124530") }
  play(() => {
    zainab = sample_museum().zainab
    expect zainab.send(Server.catalog.list(query)).total == 1
    expect zainab.send(Server.register.list(query)).total == 3
    expect zainab.send(Server.history.log(query)).total == 3
  })
}
