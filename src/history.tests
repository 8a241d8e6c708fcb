import test_tabs { css }
import server/scenarios { kill, start }
import ./bench { record_on }
import ./main { play }
import ./samples { sample_museum }
import ./asking

test "a join is undone with a reason, and the request that it ruled out is waiting again"
    with scenarios, test_tabs {
  play(() => {
    museum = sample_museum()
    tab = museum.zainab.open_tab("/fragments/2")
    expect tab.is_visible("Kept in Cabinet 12, drawer 3")
    expect tab.texts(css(".log .badge")) == ["Uncertain", "Joined"]
    tab.click("IM 124501 edge A with IM 124517 edge C")
    expect tab.texts(css(".rivals")) == ["Undoing it will restore 1 other request."]
    tab.type("Why is it being undone?", "The rulings don't line up.")
    tab.click("Undo this result")
    expect tab.texts(css(".test .badge")) == ["Waiting"]
    expect tab.texts(css(".log .badge")) == ["Undone", "Joined"]
    expect tab.texts(css(".log p")) == ["The rulings don't line up."]

    kill()
    start([])
    expect asking.request_for(museum.tom, "1A", "9C").status is :waiting
  })
}

test "an uncertain test is given a new result from its own screen" with scenarios, test_tabs {
  play(() => {
    tab = sample_museum().zainab.open_tab("/desk/trays/9")
    expect tab.texts(css(".log p")) == ["Surfaces too worn to lock. Try again after cleaning."]
    tab.click("IM 124517 edge B with IM 124571 edge A")
    record_on(
      tab,
      "IM 124517 edge B with IM 124571 edge A",
      "Mismatch",
      note: "Cleaned, and no fit.",
    )
    expect tab.texts(css(".log .badge")) == ["Mismatch", "Uncertain"]
    expect tab.texts(css(".log p"))[0] == "Cleaned, and no fit."
      and not tab.is_visible("Record result")
  })
}

test "the log has every result, newest first, and finds a note" with scenarios, test_tabs {
  play(() => {
    tab = sample_museum().zainab.open_tab("/desk")
    tab.click("Log")
    expect tab.texts(css("tbody .badge"))
      == ["Mismatch", "Uncertain"] + List.filled(6, Text("Joined"))
    tab.type("Search", "salt")
    test_tabs.wait(1s)
    expect tab.texts(css("tbody td"))[..4] == [
      "IM 124501 edge B with IM 124522 edge A",
      "Joined",
      "Tight fit. Salt bloom on the reverse, so lift it from below.",
      "zainab",
    ]
  })
}
