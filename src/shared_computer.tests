// What the next person at a browser can learn from its history.
import test_tabs { BrowserTab, css, open_tab }
import unicode
import server/scenarios
import ./main { play }
import ./helpers/accounts { invited, joined, sign_in_by_form }
import ./helpers/decisions { decide, make_join, write_note }
import ./helpers/desks { open_desk }
import ./helpers/moves { take_out_now }
import ./helpers/pages { pick }
import ./helpers/requests { ask }

fn sit_down(name: Str) -> BrowserTab {
  tab = open_tab("/account")
  sign_in_by_form(tab, name, "a-password")
  tab
}

// A fragment's id is its number here, so this finds either.
fn names_both(text: Str) -> Bool {
  words = unicode.split_where(text.replace("%20", " "), char => not unicode.is_word_char(char))
  words.has("7") and words.has("8")
}

// Goes Back to where the first person sat down, and Forward again. Returns all that was shown.
fn retrace(tab: BrowserTab) -> List<Text> {
  var shown = List<Text>()
  while tab.address() != "/account" {
    tab.back()
    shown.push("{tab.title()}\n{tab.screen()}")
  }

  for _ in 0..copy shown.size {
    tab.forward()
    shown.push("{tab.title()}\n{tab.screen()}")
  }

  shown
}

test "the next scholar finds no request by Back or Forward, whether or not it was sent"
    with scenarios, test_tabs {
  set_time_limit(5m)
  way_out = each("Send request", "Groups", "Sign out")
  play(() => {
    _ = (open_desk(8), joined("ann"), joined("bo"))
    tab = sit_down("ann")
    tab.visit("/fragments/7")
    tab.click("Propose a join for edge A")
    expect tab.value("First fragment") == "IM 7"
    expect tab.texts(css(".edge-choices [aria-pressed=true]")) == ["A top"]
    pick(tab, "Second fragment", "IM 8", "C")
    tab.type("Why might they join?", "same hand")
    tab.click(way_out)
    if way_out != "Sign out" { tab.click("Sign out") }

    as_visitor = retrace(tab)
    sign_in_by_form(tab, "bo", "a-password")
    as_bo = retrace(tab)

    // Signing out takes the page that it's pressed on out of the history.
    expect as_bo.any(shown => shown.contains("Why might they join?")) == (way_out != "Sign out")
    for shown in as_visitor + as_bo {
      expect not names_both(shown) and not shown.contains("same hand")
    }
  })
}

test "a test's page can be reloaded, but tells the next scholar nothing" with scenarios, test_tabs {
  set_time_limit(5m)
  play(() => {
    _ = (open_desk(8), joined("bo"))
    ask(joined("ann"), "7A-8C", reason: "same hand")
    tab = sit_down("zainab")
    tab.visit("/desk/trays/7")
    tab.click("See them together")
    scenarios.kill()
    scenarios.start([])
    tab.reload()
    expect tab.texts(css(".test h2")) == ["IM 7 edge A with IM 8 edge C"]
    address = tab.address()
    tab.click("Catalog")
    tab.click("Sign out")

    sign_in_by_form(tab, "bo", "a-password")
    all_shown = retrace(tab)
    expect all_shown.any(
      shown => shown.contains(address) and shown.contains("Go to the first page")
    )

    // The catalog lists every fragment.
    for shown in all_shown.filter(it => not it.starts_with("Catalog\n")) {
      expect not names_both(shown) and not shown.contains("same hand")
    }
  })
}

fn expect_search(tab: BrowserTab, search: Str, row_count: Int) {
  test_tabs.wait(1s)
  expect tab.value("Search") == search and tab.count(css("tbody tr")) == row_count
  expect not tab.address().contains("salt") and not tab.address().contains("im5")
}

test "each of the desk's lists keeps its own search, out of the address, until a sign-out"
    with scenarios, test_tabs {
  set_time_limit(2m)
  play(() => {
    (zainab, ann, _) = (open_desk(6), joined("ann"), invited("omar", :cataloger))
    for test in ["1A-2C", "3A-4C", "5A-6C"] { ask(ann, test) }
    decide(zainab, "1A-2C", :mismatch, "salt bloom")
    decide(zainab, "3A-4C", :uncertain, "worn")

    tab = sit_down("zainab")
    tab.visit("/desk/log")
    tab.type("Search", "salt")
    expect_search(tab, "salt", 1)
    tab.reload()
    expect_search(tab, "salt", 1)
    tab.click("All requests")
    expect_search(tab, "", 3)
    tab.type("Search", "im5")
    expect_search(tab, "im5", 1)
    tab.back()
    expect_search(tab, "salt", 1)
    expect tab.address().starts_with("/desk/log") and tab.has_text(css("tbody"), "salt bloom")

    tab.click("Catalog")
    tab.click("Sign out")
    sign_in_by_form(tab, "omar", "a-password")
    tab.back()
    expect_search(tab, "", 2)
    expect tab.address().starts_with("/desk/log")
  })
}

// This follows every link that it finds, so it covers screens that are added later. The two
// fragments may be joined already by other edges, which puts both in their group's name.
test "no address or title in the app has both fragments of a waiting test"
    with scenarios, test_tabs {
  set_time_limit(5m)
  is_one_group = each(false, true)
  play(() => {
    (zainab, ann) = (open_desk(8), joined("ann"))
    if is_one_group { make_join(zainab, ann, "7B-8D") }
    for asker in [copy ann, copy zainab] { ask(asker, "7A-8C") }
    write_note(zainab, "7A-8C", "Dusty")
    take_out_now(zainab, :group(7))

    tab = zainab.open_tab("/")
    var found: List<Text> = ["/", "/desk/register", "/desk/log"], done = 0
    while done < found.size {
      tab.visit(found[done])
      loop {
        fresh = `a[href^="/"]` + found.map(it => `:not([href="` + it + `"])`).join("")
        if tab.count(css(fresh)) == 0 { break }
        found.push(tab.attribute(css(first_match(fresh)), "href") else panic("it has one"))
      }

      // The desk's lists are searched by a test's name.
      if found[done].starts_with("/desk") and tab.count(css("input[type=search]")) > 0 {
        tab.type(css("input[type=search]"), "IM 7 edge A with IM 8 edge C")
        test_tabs.wait(2s)
        expect tab.has_text(css("tbody"), "IM 7 edge A with IM 8 edge C")
      }

      in_history = "{tab.address()} {tab.title()}"
      expect not names_both(in_history)
      done += 1
    }

    expect found.any(it => it.starts_with("/desk/test")) and found.has("/desk/trays/8")
  })
}

// A selector for just the first element that this one matches.
fn first_match(selector: Str) -> Text {
  earlier = ":is({selector}, :has({selector}))"
  "{selector}:not({earlier} ~ *, {earlier} ~ * *)"
}
