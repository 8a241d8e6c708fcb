// README.md's "Your first join", press by press.
import test_tabs { css, open_tab }
import server/scenarios { checkpoint }
import ./main { play }
import ./helpers/accounts { mailed_code, sign_in_by_form }
import ./helpers/pages { pick }

test "a newcomer gets from an empty catalog to a credited join" with scenarios, test_tabs {
  set_time_limit(2m)
  play(() => {
    tab = open_tab("/")
    sign_in_by_form(tab, "admin", "a-password")
    for (number, side, label) in [("IM 1", "Top", "A"), ("IM 2", "Bottom", "C")] {
      tab.click("Catalog")
      tab.click("Add a fragment")
      tab.type("Museum number", number)
      tab.type(side, label)
      tab.click("Save")
    }

    tab.click("Sign out")

    tab.click("Create an account")
    tab.type("Email", "ann@example.com")
    tab.type("Name", "Ann")
    tab.type("Password", "a-password")
    since = checkpoint()
    tab.click("Join")
    tab.type("Code", mailed_code("ann", since))
    tab.click("Join")

    tab.click("Groups")
    tab.click("Ask for a test")
    pick(tab, "First fragment", "IM 1", "A")
    pick(tab, "Second fragment", "IM 2", "C")
    tab.click("Send request")
    tab.click("Sign out")

    sign_in_by_form(tab, "admin", "a-password")
    tab.click(css(`nav a[href="/desk"]`))
    tab.click("Tray for IM 1")
    tab.click("Take out")
    tab.click("Join")
    tab.click("Record result")

    tab.click("Groups")
    expect tab.texts(css(".tile h3")) == ["IM 1 + IM 2"]
    expect tab.texts(css(".latest small")) == ["Credited to Ann, Mar 1, 2027"]
  })
}
