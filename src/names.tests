// Names and reasons that don't show, and names that run from the right.
import test_tabs { BrowserTab, css, open_tab }
import server/scenarios { TestClient, anonymous, checkpoint }
import ./account { joined, mailed_code, signed_in }
import ./asking { ask, request_for }
import ./cataloging { open_desk }
import ./deciding { decide, make_join, seen_now }
import ./history
import ./main { play }
import ./people
import ./reset

const no_name = "Enter a name of up to 100 characters."

test "a name with nothing that shows is refused, in joining and in an invitation"
    with scenarios, test_tabs {
  name = each(" ", "\u{200f}")
  play(() => {
    tab = open_tab("/")
    tab.click("Create an account")
    tab.type("Email", "ann@example.com")
    tab.type("Name", name)
    tab.type("Password", "a-password")
    tab.click("Join")
    expect tab.is_visible(no_name) and not tab.is_visible("We've emailed you a code.")

    admin = signed_in("admin")
    office = admin.open_tab("/people")
    office.type("Their name", name)
    office.type("Their email", "bo@example.com")
    office.click("Invite")
    expect office.is_visible(no_name) and admin.send(Server.people.list()).size == 1
  })
}

test "an undoing whose reason doesn't show is refused" with scenarios {
  play(() => {
    (zainab, ann) = (open_desk(2), joined("ann"))
    ask(ann, "1A", "2C")
    decide(zainab, "1A", "2C", :mismatch)
    expect zainab.send(Server.deciding.undo(seen_now(zainab, "1A", "2C"), "\u{200f}")) fails e
      and e.message == "Say why it's being undone."
    expect request_for(ann, "1A", "2C").status is :mismatch
    expect zainab.send(Server.history.file(1)).lines.size == 1
  })
}

// Returns a cataloger who signs in as `login`.
fn named(login: Str, name: Str) -> TestClient {
  since = checkpoint()
  signed_in("admin").send(Server.people.invite(name, "{login}@example.com", :cataloger))
  anonymous().send(Server.reset.set_password(mailed_code(login, since), "a-password"))
  signed_in(login)
}

test "a name doesn't turn its credit backward" with scenarios, test_tabs {
  play(() => {
    make_join(open_desk(2), named("bo", "\u{202e}Bo"), "1A", "2C")
    expect joined("ann").open_tab("/").texts(css(".latest small"))
      == ["Credited to Bo, Mar 1, 2027"]
  })
}
