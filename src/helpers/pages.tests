// Opening the page's screens, pressing on them and reading them.
import test_tabs { BrowserTab, css }
import server/scenarios { TestClient }
import ./decisions { open_test }
import ./shorthand { short }

pub fn pick(tab: BrowserTab, field: Str, number: Str, label: Str) {
  tab.type(field, number)
  test_tabs.wait(1s)
  tab.press_in(field, "enter")
  tab.click(
    css(`[aria-label="` + field + `'s edge"] [aria-label="` + "{number} edge {label}" + `"]`)
  )
}

// The address of a test's own page.
pub fn page_of(cataloger: TestClient, test: Str) -> Text {
  "/desk/tests/{open_test(cataloger, test).test.test_code}"
}

// Records a result on the card that has this title.
pub fn record_on(tab: BrowserTab, title: Str, verdict: Str, note: Str = "") {
  card: Text = `article[aria-label="` + title + `"]`
  tab.click(css("{card} label", text: verdict))
  tab.type(css("{card} textarea"), note)
  tab.click(css("{card} button.primary"))
}

pub fn open_bench(cataloger: TestClient) -> BrowserTab {
  tab = cataloger.open_tab("/desk")
  tab.click("My bench")
  tab
}

pub fn ready(tab: BrowserTab) -> Text {
  tab.texts(css(".ready .test h2")).map(title => short(title)).join(" ")
}

pub fn needs(tab: BrowserTab) -> Text {
  tab.texts(css(".need > .row h3")).map(title => short(title)).join(" ")
}

pub fn expect_pieces_first(tab: BrowserTab) {
  tab.resize(390, 800)
  first_test = tab.bounding_boxes(css(".test"))[0]
  expect tab.bounding_boxes(css(".pieces-first > :first-child :is(.fetch, .log)"))
    .all(box => box.y + box.height <= first_test.y)
  expect tab.bounding_box(css(".log")).y < first_test.y
    and not tab.overflows_horizontally(css("main"))

  tab.resize(1200, 800)
  expect tab.bounding_box(css(".log")).x > tab.bounding_boxes(css(".test"))[0].x
}
