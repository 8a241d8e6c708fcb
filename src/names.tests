// Names and reasons that don't show, and names that run from the right.
import json
import test_tabs { BrowserTab, css, open_tab }
import server/scenarios { TestClient, anonymous, checkpoint }
import ./benches
import ./deciding
import ./history
import ./main { play }
import ./people
import ./reset
import ./helpers/accounts { joined, mailed_code, signed_in }
import ./helpers/decisions { decide, make_join, seen_now }
import ./helpers/desks { open_desk }
import ./helpers/moves { take_out_now }
import ./helpers/pages { page_of }
import ./helpers/requests { ask, request_for }
import ./helpers/spellings { Spelling }

const no_name = "Enter a name of up to 100 characters."

test "a name with nothing that shows is refused, in joining and in an invitation"
    with scenarios, test_tabs {
  name = each(" ", "\u{200f}")
  play(() => {
    tab = open_tab("/")
    tab.click("Create an account")
    tab.type("Email", "ann@example.com")
    tab.type("Name", name)
    tab.type("Password", "a-password")
    tab.click("Join")
    expect tab.is_visible(no_name) and not tab.is_visible("We've emailed you a code.")

    admin = signed_in("admin")
    office = admin.open_tab("/people")
    office.type("Their name", name)
    office.type("Their email", "bo@example.com")
    office.click("Invite")
    expect office.is_visible(no_name) and admin.send(Server.people.list()).size == 1
  })
}

test "an undoing whose reason doesn't show is refused" with scenarios {
  play(() => {
    (zainab, ann) = (open_desk(2), joined("ann"))
    ask(ann, "1A-2C")
    decide(zainab, "1A-2C", :mismatch)
    expect zainab.send(Server.deciding.undo(seen_now(zainab, "1A-2C"), "\u{200f}")) fails e
      and e.message == "Say why it's being undone."
    expect request_for(ann, "1A-2C").status is :mismatch
    expect zainab.send(Server.history.file(1)).lines.size == 1
  })
}

// Returns a cataloger who signs in as `login`.
fn named(login: Str, name: Str) -> TestClient {
  since = checkpoint()
  signed_in("admin").send(Server.people.invite(name, "{login}@example.com", :cataloger))
  anonymous().send(Server.reset.set_password(mailed_code(login, since), "a-password"))
  signed_in(login)
}

test "a name doesn't turn its credit backward" with scenarios, test_tabs {
  play(() => {
    make_join(open_desk(2), named("bo", "\u{202e}Bo"), "1A-2C")
    expect joined("ann").open_tab("/").texts(css(".latest small"))
      == ["Credited to Bo, Mar 1, 2027"]
  })
}

// These also draw nothing, though Unicode calls them neither spaces nor ignorable.
const other_blanks = ["", "\u{1}", "\u{1c}", "\u{7f}", "\u{9f}", "\u{2800}", "\u{fff9}", "\u{fffc}"]

test "the server takes a name just when something in it shows" (spelling: Spelling, pick: u8)
    with scenarios {
  set_time_limit(5m)
  blank = "{spelling.mark()}{spelling.space()}{other_blanks[pick % other_blanks.size]}"
  play(() => {
    admin = signed_in("admin")
    for (name, status) in [(copy blank, 400), (Text("{blank}ع"), 200)] {
      start = `{"name":` + json.encode(name)
      joining = start + `,"email":"ann@example.com","password":"a-password","code":null}`
      expect anonymous().post("/_calls/account/join", joining).status() == status
      inviting = start + `,"email":"bo@example.com","role":"scholar"}`
      expect admin.post("/_calls/people/invite", inviting).status() == status
    }
  })
}

// Each of these changes the direction of what follows it, or ends an isolate or a paragraph.
const direction_changes = "\u{202a}\u{202b}\u{202c}\u{202d}\u{202e}\u{2066}\u{2067}\u{2068}\u{2069}\u{2029}\u{85}\u{1c}\u{1d}\u{1e}"

// By Unicode's rules, text can't reorder what's around it if it's in an isolate and has none of
// those. An isolate is a `bdi`, or in plain text, what's between U+2068 and U+2069.
fn expect_isolated(tab: BrowserTab, shown: Str) {
  all_text = "{tab.title()} {tab.texts(css("body"))[0]}"
  expect all_text.contains(shown)
  rest = all_text.replace("\u{2068}{shown}\u{2069}", "")
  expect rest.split_text(shown).list().size - 1 == tab.texts(css("bdi")).count(it => it == shown)
  for change in direction_changes.chars { expect not rest.contains("{change}") }
}

test "on every screen, a name is kept from reordering the words around it"
    with scenarios, test_tabs {
  set_time_limit(5m)
  (name, shown) = each(
    (Text("زينب علي"), "زينب علي"),
    ("\u{202e}Boğaç", "Boğaç"),
    ("{direction_changes}\u{202e}עדה 2{direction_changes}\u{2067}", "עדה 2"),
  )
  play(() => {
    (zainab, bo) = (open_desk(4), named("bo", name))
    for test in ["1A-2C", "3A-4C"] {
      for asker in [copy bo, copy zainab] { ask(asker, test) }
    }

    decide(bo, "1A-2C", :join, "Tight")
    for id in [1, 3] { take_out_now(bo, :group(id)) }
    expect_isolated(bo.open_tab("/account"), shown)

    tab = zainab.open_tab("/")
    addresses: List<Text> = [
      "/",
      "/fragments/1",
      "/requests",
      "/people",
      "/desk",
      "/desk/register",
      "/desk/log",
      "/desk/benches/{bo.send(Server.benches.list()).own_id}",
      page_of(bo, "1A-2C"),
      "/desk/trays/3",
    ]
    for address in addresses {
      tab.visit(address)
      expect_isolated(tab, shown)
    }

    tab.click("Join")
    for button in ["Take out", "Record result"] {
      test_tabs.wait(1s)
      tab.click(button)
      expect tab.has_text(css("body"), "IM 3 is with")
      expect_isolated(tab, shown)
    }
  })
}
