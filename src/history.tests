import test_tabs { css }
import server/scenarios { TestClient, kill, start }
import ./deciding
import ./main { play }
import ./trays
import ./helpers/accounts { invited, joined }
import ./helpers/decisions { decide, never_shifted, open_test, seen_now, write_note }
import ./helpers/desks { open_desk }
import ./helpers/pages { record_on }
import ./helpers/races { race }
import ./helpers/requests { ask, request_for, statuses }
import ./helpers/samples { sample_museum }
import ./helpers/shorthand { pair_of }

test "a join is undone with a reason, and the request that it ruled out is waiting again"
    with scenarios, test_tabs {
  play(() => {
    museum = sample_museum()
    tab = museum.zainab.open_tab("/fragments/2")
    expect tab.is_visible("Kept in Cabinet 12, drawer 3")
    expect tab.texts(css(".log .badge")) == ["Uncertain", "Joined"]
    tab.click("IM 124501 edge A with IM 124517 edge C")
    expect tab.texts(css(".rivals")) == ["Undoing it will restore 1 other request."]
    tab.type("Why is it being undone?", "The rulings don't line up.")
    tab.click("Undo this result")
    expect tab.texts(css(".test .badge")) == ["Waiting"]
    expect tab.texts(css(".log .badge")) == ["Undone", "Joined"]
    expect tab.texts(css(".log p")) == ["The rulings don't line up."]

    kill()
    start([])
    expect request_for(museum.tom, "1A-9C").status is :waiting
  })
}

test "an uncertain test is given a new result from its own screen" with scenarios, test_tabs {
  play(() => {
    tab = sample_museum().zainab.open_tab("/desk/trays/9")
    expect tab.texts(css(".log p")) == ["Surfaces too worn to lock. Try again after cleaning."]
    tab.click("IM 124517 edge B with IM 124571 edge A")
    record_on(
      tab,
      "IM 124517 edge B with IM 124571 edge A",
      "Mismatch",
      note: "Cleaned, and no fit.",
    )
    expect tab.texts(css(".log .badge")) == ["Mismatch", "Uncertain"]
    expect tab.texts(css(".log p"))[0] == "Cleaned, and no fit."
      and not tab.is_visible("Record result")
  })
}

test "the log has every result, newest first, and finds a note" with scenarios, test_tabs {
  play(() => {
    tab = sample_museum().zainab.open_tab("/desk")
    tab.click("Log")
    expect tab.texts(css("tbody .badge"))
      == ["Mismatch", "Uncertain"] + List.filled(6, Text("Joined"))
    tab.type("Search", "salt")
    test_tabs.wait(1s)
    expect tab.texts(css("tbody td"))[..4] == [
      "IM 124501 edge B with IM 124522 edge A",
      "Joined",
      "Tight fit. Salt bloom on the reverse, so lift it from below.",
      "zainab",
    ]
  })
}

// ## A note by itself

fn history_of(cataloger: TestClient, test: Str) -> List<LogLine> {
  open_test(cataloger, test).history
}

test "a note is saved on a test of any status, or one that nobody asks for" with scenarios {
  play(() => {
    (zainab, ann) = (open_desk(3), joined("ann"))
    tests = ["1A-2A", "1A-3A", "1B-2B", "1C-2C", "1D-2D"]
    for test in tests { ask(ann, test) }
    decide(zainab, "1A-2A", :join)
    decide(zainab, "1B-2B", :mismatch)
    decide(zainab, "1C-2C", :uncertain)
    scenarios.wait(1h)

    for test in tests[..] + ["2D-3D"] {
      began = Clock.now()
      write_note(zainab, test, "Salt bloom")
      line = copy history_of(zainab, test)[0]
      expect line.kind is :noted and line.note == "Salt bloom" and line.cataloger == "zainab"
      expect (line.at - began).abs() < 1m
    }

    kill()
    start([])
    expect statuses(ann, tests) == [:joined, :ruled_out, :mismatch, :uncertain, :waiting]
    expect zainab.send(Server.trays.waiting_count()) == 1
    expect history_of(zainab, "1A-2A").map(line => line.kind) == [:noted, :recorded(:join)]
  })
}

test "a note is refused if it's blank, names no edge or is a scholar's" with scenarios {
  play(() => {
    (zainab, ann) = (open_desk(8), joined("ann"))
    ask(ann, "7A-8C")
    blanks: List<Remarks> = ["", "   ", "\n\t", "\u{a0}\u{200f}"]
    for blank in blanks {
      expect write_note(zainab, "7A-8C", blank) fails e and e.field == "note"
    }

    for test in ["7A-8Z", "7Z-8C", "7A-9C"] {
      expect write_note(zainab, test, "A flake") fails e
        and e.message == "One of those edges isn't in the catalog."
    }

    expect write_note(ann, "7A-8C", "A flake") fails e and e.kind is :forbidden
    expect zainab.send(Server.history.file(7)).lines.is_empty()
  })
}

test "notes and a result that are sent at once are all saved" with scenarios {
  play(() => {
    (zainab, (omar, _)) = (open_desk(2), invited("omar", :cataloger))
    ask(joined("ann"), "1C-2A")
    joining = Server.deciding.record(seen_now(omar, "1C-2A"), never_shifted, :join, "")
    noting = Server.history.add_note(pair_of("1C-2A"), "A flake")
    race([zainab.new_call(noting), omar.new_call(joining), zainab.new_call(noting)], saved => {
      expect saved.all(it => it)
      kinds = history_of(omar, "1C-2A").map(line => line.kind)
      expect kinds.size == 3 and kinds.count(kind => kind is :noted) == 2
    })
  })
}
