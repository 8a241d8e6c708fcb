import test_tabs { css }
import server/scenarios { TestClient, anonymous, checkpoint }
import ./account
import ./asking
import ./main { play }
import ./overview
import ./people
import ./reset
import ./helpers/accounts {
  accept, id_of, invitation_code, invited, joined, mailed_code, signed_in,
}
import ./helpers/decisions { make_join }
import ./helpers/desks { open_desk }
import ./helpers/pages { record_on }
import ./helpers/races { race }
import ./helpers/requests { ask }
import ./helpers/shorthand { title_of }

test "an admin invites someone as a cataloger, demotes them, and disables them"
    with scenarios, test_tabs {
  play(() => {
    (office, since) = (signed_in("admin").open_tab("/account"), checkpoint())
    office.click("People")
    office.type("Their name", "ann")
    office.type("Their email", "ann@example.com")
    office.type("Their role", "cataloger")
    office.click("Invite")
    anonymous().send(Server.reset.set_password(mailed_code("ann", since), "a-password"))

    ann = signed_in("ann")
    expect ann.send(Server.people.list()).size == 2
    office.click("Make ann@example.com scholar")
    expect ann.send(Server.people.list()) fails e and e.kind is :forbidden
    office.click("Disable ann@example.com")
    expect ann.send(Server.people.list()) fails e and e.kind is :signed_out
  })
}

test "a cataloger can't give a role, or change their equals or an admin" with scenarios {
  play(() => {
    ((ann, _), _) = (invited("ann", :cataloger), invited("bo", :cataloger))
    inviting = Server.people.invite("cy", "cy@example.com", :cataloger)
    expect ann.send(inviting) fails e and e.kind is :forbidden
    for person in ann.send(Server.people.list()) {
      expect ann.send(Server.people.set_disabled(person.id, true)) fails e and e.kind is :forbidden
    }
  })
}

test "an admin can disable another, even the first, but not themselves" with scenarios {
  play(() => {
    ((ann, ann_id), first) = (invited("ann", :admin), signed_in("admin"))
    ann.send(Server.people.set_disabled(id_of(ann, "admin"), true))
    expect first.send(Server.people.list()) fails e and e.kind is :signed_out
    expect ann.send(Server.people.set_disabled(ann_id, true)) fails e and e.kind is :forbidden
  })
}

test "a scholar who is disabled keeps their turn, and has the credit once they're back"
    with scenarios, test_tabs {
  play(() => {
    (zainab, ann, bo) = (open_desk(2), joined("ann"), joined("bo"))
    ask(ann, "1A-2C")
    ask(bo, "1A-2C")
    desk = zainab.open_tab("/people")
    desk.click("Disable ann@example.com")
    expect ann.send(Server.asking.mine()) fails e and e.kind is :signed_out

    desk.visit("/desk/trays/1")
    expect desk.texts(css(".askers b")) == ["ann", "bo"]
    record_on(desk, title_of("1A-2C"), "Join")
    desk.visit("/people")
    desk.click("Enable ann@example.com")

    (hers, his) = (signed_in("ann").open_tab("/requests"), bo.open_tab("/requests"))
    expect hers.is_visible("Credited to you, Mar 1, 2027")
    expect his.is_visible("Credited to ann, who asked before you, Mar 1, 2027")
    expect hers.texts(css(".stats dt"))[2] == "Your joins"
    expect hers.texts(css(".stats dd"))[2] == "1" and his.texts(css(".stats dd"))[2] == "0"
  })
}

// ## Withdrawing an invitation
// That removes a name, and a credit is shown by name.

fn names(staff: TestClient) -> List<Text> {
  staff.send(Server.people.list()).map(person => copy person.name).sorted()
}

fn credits(reader: TestClient) -> List<Text> {
  reader.send(Server.overview.get(1)).latest.map(join => copy join.credit)
}

test "withdrawing an invitation ends its link, frees its address and leaves the other names"
    with scenarios, test_tabs {
  play(() => {
    zainab = open_desk(2)
    make_join(zainab, invited("ann").0, "1C-2A")
    code = invitation_code(zainab, "bo")

    tab = zainab.open_tab("/people")
    expect tab.count(css("button", text: "Delete")) == 1
    tab.click("Delete bo@example.com")
    expect not tab.has_text(css("main"), "bo@example.com")
    expect names(zainab) == ["Admin", "ann", "zainab"] and credits(zainab) == ["ann"]
    expect accept(code) fails _
    expect joined("bo").send(Server.account.my_name()) == "bo"
  })
}

test "someone who has signed in can't be withdrawn or renamed, so their credit keeps its name"
    with scenarios {
  (was_invited, is_disabled) = (each(true, false), each(true, false))
  play(() => {
    (zainab, ann) = (open_desk(2), if was_invited { invited("ann").0 } else { joined("ann") })
    make_join(zainab, ann, "1C-2A")
    id = id_of(zainab, "ann")
    if is_disabled { zainab.send(Server.people.set_disabled(id, true)) }

    expect zainab.send(Server.people.withdraw(id)) fails e and e.code == "in_use"
    expect zainab.send(Server.people.invite("Amy", "ann@example.com", :scholar)) fails e
      and e.code == "taken"
    expect credits(zainab) == ["ann"]
  })
}

test "only someone of a higher rank withdraws an invitation" with scenarios {
  play(() => {
    (admin, zainab, ann) = (signed_in("admin"), open_desk(0), joined("ann"))
    _ = (invitation_code(admin, "bo"), invitation_code(admin, "omar", role: :cataloger))
    expect ann.send(Server.people.withdraw(id_of(admin, "bo"))) fails e and e.kind is :forbidden
    expect zainab.send(Server.people.withdraw(id_of(admin, "omar"))) fails e
      and e.kind is :forbidden
    admin.send(Server.people.withdraw(id_of(admin, "omar")))
    expect names(admin) == ["Admin", "ann", "bo", "zainab"]
  })
}

test "an invitation that's accepted and withdrawn at once leaves a named account, or none"
    with scenarios {
  play(() => {
    admin = signed_in("admin")
    accepting = Server.reset.set_password(invitation_code(admin, "ann"), "a-password")
    withdrawing = Server.people.withdraw(id_of(admin, "ann"))
    race([anonymous().new_call(accepting), admin.new_call(withdrawing)], is_done => {
      expect is_done[0] != is_done[1]
      expect names(admin) == if is_done[0] { ["Admin", "ann"] } else { ["Admin"] }
    })
  })
}

test "someone who is invited can't get a second account, or a new name, by joining" with scenarios {
  play(() => {
    admin = signed_in("admin")
    invitation = invitation_code(admin, "ann")
    since = checkpoint()
    anonymous().send(Server.account.join("Amy", "ann@example.com", "a-password", none))
    joining = Server.account.join("Amy", "ann@example.com", "a-password", mailed_code("ann", since))
    expect anonymous().send(joining) fails e and e.code == "invited"
    accept(invitation)
    expect names(admin) == ["Admin", "ann"]
  })
}
