import test_tabs { css }
import server/scenarios { TestClient, anonymous }
import ../share/fragments { Findspot, Genre, Period, Remarks }
import ./cataloging
import ./main { play }
import ./helpers/accounts { joined, signed_in }
import ./helpers/catalog_entries { plain_entry }
import ./helpers/decisions { decide, make_join }
import ./helpers/desks { open_desk }
import ./helpers/requests { ask }
import ./helpers/samples { sample_museum }

fn add_three(cataloger: TestClient) {
  add(cataloger, "IM 100", :ur_iii, :legal, "Nippur", "Sale of a field")
  add(cataloger, "IM 20", :kassite, :literary, "Sippar", "Gilgameš mourns Enkidu")
  add(cataloger, "IM 3", :ur_iii, :literary, "Ur", "Hymn to Nanna")
}

fn add(
  cataloger: TestClient,
  number: Str,
  period: Period,
  genre: Genre,
  site: Findspot,
  text: Remarks,
) {
  var entry = plain_entry(number)
  entry.details = Details { ..entry.details, period, genre, findspot: site, description: text }
  _ = cataloger.send(Server.cataloging.add(entry))
}

fn numbers(reader: TestClient, query: Query) -> List<Text> {
  reader.send(Server.catalog.list(query)).rows.map(row => Text(row.details.number))
}

test "the catalog is searched, filtered and sorted, but not by a visitor" with scenarios {
  play(() => {
    add_three(signed_in("admin"))
    ann = joined("ann")
    expect numbers(ann, Query {}) == ["IM 3", "IM 20", "IM 100"]
    expect numbers(ann, Query { search: "gilgames sippar" }) == ["IM 20"]
    expect numbers(ann, Query { search: "im100" }) == ["IM 100"]
    expect numbers(ann, Query { search: "IM 100" }) == ["IM 100"]
    expect numbers(ann, Query { filter: "period:ur_iii,genre:literary" }) == ["IM 3"]
    expect numbers(ann, Query { sort: "-period" }) == ["IM 20", "IM 100", "IM 3"]
    expect numbers(ann, Query { sort: "findspot" }) == ["IM 100", "IM 20", "IM 3"]
    expect numbers(anonymous(), Query {}) fails e and e.kind is :signed_out
  })
}

test "a fragment's record has its joins and results, but no waiting request" with scenarios {
  play(() => {
    (zainab, ann) = (open_desk(3), joined("ann"))
    make_join(zainab, ann, "1B-2D")
    ask(ann, "2C-3A")
    ask(ann, "2A-3C")
    decide(zainab, "2A-3C", :mismatch)

    record = joined("bo").send(Server.catalog.record(2))
    expect record.edges.map(it => it.join?.credit else "") == ["", "", "", "ann"]
    expect record.tried.map(it => it.test.title()) == ["IM 2 edge A with IM 3 edge C"]
    expect record.group.free_edge_count() == 6
    expect ann.send(Server.catalog.record(4)) fails e and e.kind is :not_found
  })
}

test "the catalog's screen lists what a search finds" with scenarios, test_tabs {
  play(() => {
    tab = joined("ann").open_tab("/fragments")
    expect tab.is_visible("No fragments have been cataloged yet.")
    add_three(signed_in("admin"))
    tab.type("Search", "hymn")
    test_tabs.wait(1s)
    expect tab.texts(css("tbody td"))
      == ["IM 3", "Hymn to Nanna", "Ur III", "Literary", "Ur", "4 of 4"]
  })
}

test "a fragment's screen draws its group, and says what each edge joins"
    with scenarios, test_tabs {
  play(() => {
    tab = sample_museum().tom.open_tab("/fragments?search=124530")
    expect tab.texts(css("tbody td")).last() == "2 of 4"
    tab.click("IM 124530")
    expect tab.texts(css(".number-tag")).sorted()
      == ["IM 124501", "IM 124517", "IM 124522", "IM 124530"]
    expect tab.count(css(`[aria-label="IM 124530 in the drawing"] .current`)) == 1
    expect tab.count(css(".seam")) == 4 and tab.count(css(".thread")) == 0
    expect tab.count(css(".edge-tag")) == 12 and tab.count(css(".edge-tag.joined")) == 8
    expect tab.texts(css(".edges .edge")) == ["IM 124501 edge C", "IM 124522 edge B"]
    expect tab.texts(css(".edges small")) == [
      "Credited to Layla, Mar 1, 2027",
      "On the right side",
      "On the bottom side",
      "Credited to Layla, Mar 1, 2027",
    ]
    expect tab.texts(css(".tried .edge")) == ["IM 124530 edge C", "IM 58467 edge A"]
    expect tab.texts(css(".tried .badge")) == ["Mismatch"] and tab.is_visible("Fragile")
    expect not tab.is_visible("Edit")
    tab.click("IM 124517 in the drawing")
    expect tab.address() == "/fragments/2"
  })
}

// The server would spend seconds on each of these, and anyone may join and send them.
test "a search, a filter or a sort that no screen would send is refused" with scenarios {
  long = List.filled_by(3_000, n => "a{n}").join(",")
  (call, start, end) = each(
    ("list", `{"query":{"search":"`, `"}}`),
    ("list", `{"query":{"filter":"`, `"}}`),
    ("list", `{"query":{"sort":"`, `"}}`),
    ("suggest", `{"typed":"`, `"}`),
  )

  play(() => {
    ann = joined("ann")
    expect ann.post("/_calls/catalog/{call}", "{start}a{end}").status() == 200
    expect ann.post("/_calls/catalog/{call}", "{start}{long}{end}").status() == 400
  })
}

test "the longest search and the fullest filter that a screen can send both work"
    with scenarios, test_tabs {
  play(() => {
    add_three(signed_in("admin"))
    ticked = Period.all.map(it => "period:{it.name}") + Genre.all.map(it => "genre:{it.name}")
    tab = joined("ann").open_tab("/fragments?filter={ticked.join(",")}")
    expect tab.count(css("tbody a")) == 3
    tab.type("Search", "hymn ".repeat(100))
    test_tabs.wait(1s)
    expect tab.texts(css("tbody a")) == ["IM 3"]
  })
}
