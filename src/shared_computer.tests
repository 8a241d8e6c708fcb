// What the next person at a browser can learn from its history.
import test_tabs { BrowserTab, css, open_tab }
import unicode
import server/scenarios
import ./account { joined, sign_in_by_form }
import ./asking { ask, pick }
import ./cataloging { open_desk }
import ./main { play }

fn sit_down(name: Str) -> BrowserTab {
  tab = open_tab("/account")
  sign_in_by_form(tab, name, "a-password")
  tab
}

// A fragment's id is its number here, so this finds either.
fn names_both(text: Str) -> Bool {
  words = unicode.split_where(text.replace("%20", " "), char => not unicode.is_word_char(char))
  words.has("7") and words.has("8")
}

// Goes Back to where the first person sat down, and Forward again. Returns all that was shown.
fn retrace(tab: BrowserTab) -> List<Text> {
  var shown = List<Text>()
  while tab.address() != "/account" {
    tab.back()
    shown.push("{tab.title()}\n{tab.screen()}")
  }

  for _ in 0..copy shown.size {
    tab.forward()
    shown.push("{tab.title()}\n{tab.screen()}")
  }

  shown
}

test "the next scholar finds no request by Back or Forward, whether or not it was sent"
    with scenarios, test_tabs {
  set_time_limit(5m)
  way_out = each("Send request", "Groups", "Sign out")
  play(() => {
    _ = (open_desk(8), joined("ann"), joined("bo"))
    tab = sit_down("ann")
    tab.visit("/fragments/7")
    tab.click("Propose a join for edge A")
    expect tab.value("First fragment") == "IM 7"
    expect tab.texts(css(".edge-choices [aria-pressed=true]")) == ["A top"]
    pick(tab, "Second fragment", "IM 8", "C")
    tab.type("Why might they join?", "same hand")
    tab.click(way_out)
    if way_out != "Sign out" { tab.click("Sign out") }

    as_visitor = retrace(tab)
    sign_in_by_form(tab, "bo", "a-password")
    as_bo = retrace(tab)
    expect as_bo.any(shown => shown.contains("Why might they join?"))
    for shown in as_visitor + as_bo {
      expect not names_both(shown) and not shown.contains("same hand")
    }
  })
}

test "a test's page can be reloaded, but tells the next scholar nothing" with scenarios, test_tabs {
  set_time_limit(5m)
  play(() => {
    _ = (open_desk(8), joined("bo"))
    ask(joined("ann"), "7A", "8C", reason: "same hand")
    tab = sit_down("zainab")
    tab.visit("/desk/trays/7")
    tab.click("See them together")
    tab.reload()
    expect tab.texts(css(".test h2")) == ["IM 7 edge A with IM 8 edge C"]
    address = tab.address()
    tab.click("Catalog")
    tab.click("Sign out")

    sign_in_by_form(tab, "bo", "a-password")
    all_shown = retrace(tab)
    expect all_shown.any(
      shown => shown.contains(address) and shown.contains("Go to the first page")
    )

    // The catalog lists every fragment.
    for shown in all_shown.filter(it => not it.starts_with("Catalog\n")) {
      expect not names_both(shown) and not shown.contains("same hand")
    }
  })
}
