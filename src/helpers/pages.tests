// Opening the page's screens, pressing on them and reading them.
import test_tabs { BrowserTab, css }
import server/scenarios { TestClient }
import ./decisions { open_test }
import ./moves { take_out_now }
import ./shorthand { short }

pub fn pick(tab: BrowserTab, field: Str, number: Str, label: Str) {
  tab.type(field, number)
  test_tabs.wait(1s)
  tab.press_in(field, "enter")
  tab.click(
    css(`[aria-label="` + field + `'s edge"] [aria-label="` + "{number} edge {label}" + `"]`)
  )
}

// The address of a test's own page.
pub fn page_of(cataloger: TestClient, test: Str) -> Text {
  "/desk/tests/{open_test(cataloger, test).card.test_code}"
}

// A selector for the card that has this title, or for a part of it.
pub fn on_card(title: Str, part: Str = "") -> Text { `article[aria-label="` + title + `"] ` + part }

pub fn record_on(tab: BrowserTab, title: Str, verdict: Str, note: Str = "") {
  tab.click(css(on_card(title, "label"), text: verdict))
  tab.type(css(on_card(title, "textarea")), note)
  tab.click(css(on_card(title, "button.primary")))
}

pub fn save_note_on(tab: BrowserTab, title: Str) {
  tab.click(css(on_card(title, "button"), text: "Save note only"))
}

pub fn open_bench(cataloger: TestClient) -> BrowserTab {
  tab = cataloger.open_tab("/desk")
  tab.click("My bench")
  tab
}

// The screens that show a card. For a bench, the cataloger first takes that fragment's tray out.
pub type Screen = tray(fragment: Int) | bench(fragment: Int) | test_page(test: Text)

pub fn Screen.open_for(self, cataloger: TestClient) -> BrowserTab {
  match self {
    :tray(fragment) => cataloger.open_tab("/desk/trays/{fragment}")
    :test_page(test) => cataloger.open_tab(page_of(cataloger, test))
    :bench(fragment) => {
      take_out_now(cataloger, :tray(fragment))
      open_bench(cataloger)
    }
  }
}

pub fn ready(tab: BrowserTab) -> Text {
  tab.texts(css(".ready .test h2")).map(title => short(title)).join(" ")
}

pub fn needs(tab: BrowserTab) -> Text {
  tab.texts(css(".need > .row h3")).map(title => short(title)).join(" ")
}

pub fn expect_pieces_first(tab: BrowserTab) {
  tab.resize(390, 800)
  first_test = tab.bounding_boxes(css(".test"))[0]
  expect tab.bounding_boxes(css(".pieces-first > :first-child :is(.fetch, .log)"))
    .all(box => box.y + box.height <= first_test.y)
  expect tab.bounding_box(css(".log")).y < first_test.y
    and not tab.overflows_horizontally(css("main"))

  tab.resize(1200, 800)
  expect tab.bounding_box(css(".log")).x > tab.bounding_boxes(css(".test"))[0].x
}
