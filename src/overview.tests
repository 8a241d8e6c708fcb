import test_tabs { css }
import server/scenarios { TestClient }
import ./main { play }
import ./helpers/accounts { joined }
import ./helpers/decisions { decide, make_join, take_back }
import ./helpers/desks { open_desk }
import ./helpers/requests { ask }
import ./helpers/samples { sample_museum }

fn group_titles(reader: TestClient, page: Int = 1) -> List<Text> {
  reader.send(Server.overview.get(page)).groups.map(group => group.title())
}

test "groups grow with each join, and split when the last link is undone" with scenarios {
  play(() => {
    (zainab, ann) = (open_desk(5), joined("ann"))
    ask(ann, "1A-5C")
    decide(zainab, "1A-5C", :mismatch)
    make_join(zainab, ann, "1B-2D")
    make_join(zainab, ann, "3C-5A")
    make_join(zainab, ann, "4B-5D")
    expect group_titles(ann) == ["IM 3 + IM 4 + IM 5", "IM 1 + IM 2"]

    make_join(zainab, ann, "2B-3D")
    make_join(zainab, ann, "2C-4A")
    expect group_titles(ann) == ["IM 1 + IM 2 + 3 more"]
    take_back(zainab, "2B-3D")
    expect group_titles(ann) == ["IM 1 + IM 2 + 3 more"]
    take_back(zainab, "4B-5D")
    expect group_titles(ann) == ["IM 1 + IM 2 + IM 4", "IM 3 + IM 5"]
  })
}

test "the second page of groups starts where the first one ends" with scenarios {
  play(() => {
    zainab = open_desk(26)
    for first in 1..26 by 2 { make_join(zainab, zainab, "{first}B-{first + 1}D") }
    expect group_titles(zainab, page: -5).last() == "IM 23 + IM 24"
    expect group_titles(zainab, page: 2) == ["IM 25 + IM 26"]
    expect group_titles(zainab, page: Int.max_value()) == ["IM 25 + IM 26"]
  })
}

test "the first screen counts and draws the groups, and credits the latest joins"
    with scenarios, test_tabs {
  play(() => {
    expect joined("ann").open_tab("/").has_text(css(".empty"), "Nothing has been joined yet.")
    tab = sample_museum().tom.open_tab("/")
    expect tab.texts(css(".stats dd")) == ["12", "6", "3"]
    expect tab.texts(css(".tile h3"))
      == ["IM 124501 + IM 124517 + 2 more", "IM 58410 + IM 58433", "IM 61002 + IM 61019"]
    expect tab.texts(css(".tile p"))
      == ["4 fragments, 4 free edges", "2 fragments, 1 free edge", "2 fragments, complete"]
    expect tab.count(css(".clay")) == 8 and tab.count(css(".seam")) == 6
    expect tab.texts(css(".latest a"))[..2] == ["IM 61002 + IM 61019", "IM 58410 + IM 58433"]
    expect tab.texts(css(".latest small"))[..2]
      == ["Credited to Layla, Mar 1, 2027", "Credited to Tom, Mar 1, 2027"]
  })
}
