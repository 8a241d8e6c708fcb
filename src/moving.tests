import test_tabs { becomes_true, css }
import server/scenarios
import ./main { play }
import ./helpers/accounts { signed_in }
import ./helpers/decisions { decide, take_back, write_note }
import ./helpers/desks { Desk, busy_desk, desk_with_tray_out, empty_desk }
import ./helpers/moves {
  holders, move_counts, put_back_now, seen_for, take_out_now, take_over_now, trips,
}
import ./helpers/pages { Screen, expect_pieces_first, on_card, page_of, record_on }
import ./helpers/races { race }
import ./helpers/requests { ask, withdraw_from }
import ./helpers/shorthand { pair_of }

test "taking out brings whole groups, and leaves those that I have" with scenarios {
  play(() => {
    Desk { zainab, .. } = desk_with_tray_out()
    expect holders(zainab) == "zzzzz---"
    take_out_now(zainab, :test(pair_of("5B-6D")))
    take_out_now(zainab, :tray(1))
    expect holders(zainab) == "zzzzzz--"
    expect trips(zainab) == "11111100" and move_counts(zainab) == "11111100"
  })
}

test "taking out is refused whole if a colleague has a piece, until it's taken over"
    with scenarios {
  play(() => {
    Desk { omar, .. } = desk_with_tray_out()
    expect take_out_now(omar, :test(pair_of("5B-6D"))) fails e
      and e.message == "Nothing was taken out, because IM 4 is with zainab."
    expect holders(omar) == "zzzzz---"

    take_over_now(omar, 5)
    take_out_now(omar, :test(pair_of("5B-6D")))
    expect holders(omar) == "zzzooo--"
    expect trips(omar) == "11111100" and move_counts(omar) == "11122100"
  })
}

test "only a colleague's group is taken over, and only one that's out is put back" with scenarios {
  play(() => {
    Desk { zainab, .. } = desk_with_tray_out()
    for id in [1, 6] {
      expect take_over_now(zainab, id) fails e
        and e.message.contains("isn't on a colleague's bench")
    }

    expect put_back_now(zainab, 6) fails e and e.message.contains("in the store already")
    expect zainab.send(Server.moving.take_out(:group(9), [])) fails e and e.kind is :not_found
    expect move_counts(zainab) == "11111000"
  })
}

test "an admin moves pieces as any cataloger does, and a scholar can't" with scenarios {
  play(() => {
    (Desk { zainab, ann, .. }, admin) = (desk_with_tray_out(), signed_in("admin"))
    (out, stored) = (seen_for(zainab, :group(1)), seen_for(zainab, :group(7)))
    expect ann.send(Server.moving.take_out(:group(7), stored)) fails e and e.kind is :forbidden
    expect ann.send(Server.moving.take_over(1, out)) fails e and e.kind is :forbidden
    expect ann.send(Server.moving.put_back(1, out, 3)) fails e and e.kind is :forbidden

    take_out_now(admin, :group(7))
    take_over_now(admin, 1)
    put_back_now(admin, 4)
    expect holders(zainab) == "Azz---A-"
  })
}

// ## Screens that are out of date

const out_of_date = "have changed since you saw them"

test "a tray isn't taken out if a request has added a piece, or a withdrawal removed one"
    with scenarios {
  play(() => {
    Desk { zainab, ann, .. } = empty_desk()
    ask(ann, "7A-8C")
    two = Server.moving.take_out(:tray(7), seen_for(zainab, :tray(7)))
    ask(ann, "7B-5D")
    expect zainab.send(two) fails e and e.message.contains(out_of_date)

    three = Server.moving.take_out(:tray(7), seen_for(zainab, :tray(7)))
    withdraw_from(ann, "7B-5D")
    expect zainab.send(three) fails e and e.message.contains(out_of_date)
    expect move_counts(zainab) == "00000000"

    // Another test of the same pieces changes nothing that's lifted.
    ask(ann, "7B-8D")
    zainab.send(two)
    expect holders(zainab) == "------zz"
  })
}

type Change = grown | split | taken_over | put_back | away_and_back

test "a group isn't moved if it has grown, split or moved since it was shown" with scenarios {
  change = each(Change.all)
  play(() => {
    (Desk { zainab, omar, .. }, admin) = (desk_with_tray_out(), signed_in("admin"))
    seen = seen_for(admin, :group(4))
    match change {
      :grown => decide(zainab, "1C-4A", :join)
      :split => take_back(zainab, "4B-5D")
      :taken_over => take_over_now(omar, 4)
      :put_back | :away_and_back => put_back_now(zainab, 4)
    }

    if change is :away_and_back { take_out_now(zainab, :group(4)) }
    before = move_counts(admin)
    expect admin.send(Server.moving.take_over(4, seen)) fails e and e.message.contains(out_of_date)
    expect admin.send(Server.moving.put_back(4, seen, 9)) fails e
      and e.message.contains(out_of_date)
    expect move_counts(admin) == before
  })
}

test "a group isn't put back if more tests are waiting than the page said" with scenarios {
  play(() => {
    Desk { zainab, ann, .. } = empty_desk()
    take_out_now(zainab, :group(5))
    seen = seen_for(zainab, :group(5))
    ask(ann, "7B-5D")
    expect zainab.send(Server.moving.put_back(5, seen, 0)) fails e
      and e.message == "Nothing was put back, because 1 test is now waiting for this group."
    ask(ann, "7A-5D")
    expect zainab.send(Server.moving.put_back(5, seen, 1)) fails _

    withdraw_from(ann, "7A-5D")
    zainab.send(Server.moving.put_back(5, seen, 2))
    expect holders(zainab) == "--------"
  })
}

// ## Races and faults

test "of two who take a tray out at once, one gets all of it" with scenarios {
  play(() => {
    Desk { zainab, omar, ann } = empty_desk()
    for test in ["7A-8C", "7B-5D"] { ask(ann, test) }
    taking = Server.moving.take_out(:tray(7), seen_for(zainab, :tray(7)))
    race([zainab.new_call(taking), omar.new_call(taking)], won => {
      expect won[0] != won[1]
      expect holders(zainab) == if won[0] { "----z-zz" } else { "----o-oo" }
      expect trips(zainab) == "00001011"
    })
  })
}

test "a tray is taken out once, even if the server crashes or its disk fails" with scenarios {
  play(() => {
    Desk { zainab, .. } = busy_desk()
    same_call = zainab.with_header("idempotency-key", "k1")
    taking = Server.moving.take_out(:tray(1), seen_for(zainab, :tray(1)))
    _ = simulate(() => same_call.post_call(taking))
    same_call.send(taking)
    expect holders(zainab) == "zzzzz---" and move_counts(zainab) == "11111000"
  })
}

// ## On a tray and a test's page

test "a tray says where each piece is and its trips, and its card says if any is out"
    with scenarios, test_tabs {
  play(() => {
    Desk { zainab, omar, .. } = busy_desk()
    (tab, desk) = (zainab.open_tab("/desk/trays/1"), omar.open_tab("/desk"))
    expect tab.texts(css(".place")) == List.filled(5, Text("In the store · 0 trips"))
    expect desk.texts(css(".tile h3")) == ["IM 1", "IM 4 + IM 5", "IM 2", "IM 3"]
    expect not desk.is_visible("Pieces out")

    // It's only a piece that the second tray is tried against.
    take_out_now(omar, :group(6))
    expect becomes_true(15s, () => desk.is_visible("Pieces out"))
    expect desk.texts(css(".tile .badge"))
      == ["3 tests", "Fragile", "2 tests", "Fragile", "Pieces out", "2 tests", "2 tests"]

    tests = tab.texts(css(".test h2"))
    tab.click("Take out")
    expect tab.is_visible("Took 5 pieces out to your bench.") and not tab.is_visible("Take out")
    expect tab.texts(css(".test h2")) == tests
    tab.visit("/desk/trays/6")
    expect tab.texts(css(".place"))
      == ["With omar · 1 trip", "On your bench · 1 trip", "On your bench · 1 trip"]
  })
}

test "a test's page refuses to take out a colleague's piece, and offers to take it over"
    with scenarios, test_tabs {
  play(() => {
    Desk { omar, .. } = desk_with_tray_out()
    tab = omar.open_tab(page_of(omar, "5B-6D"))
    tab.click("Take out")
    expect tab.is_visible("Nothing was taken out, because IM 4 is with zainab.")
    expect tab.texts(css(".place"))
      == ["With zainab · 1 trip", "With zainab · 1 trip", "In the store · 0 trips"]

    tab.click("Take over IM 4 + IM 5")
    tab.click("Take out")
    expect tab.is_visible("Took 1 piece out to your bench.") and holders(omar) == "zzzooo--"
  })
}

test "a note stays when its join is refused, and is saved with a mismatch"
    with scenarios, test_tabs {
  screen = each(Screen.test_page("5B-6D"), :tray(5))
  play(() => {
    Desk { zainab, .. } = desk_with_tray_out()
    tab = screen.open_for(zainab)
    title = "IM 5 edge B with IM 6 edge D"
    record_on(tab, title, "Join", note: "Nearly")
    expect tab.has_text(css(on_card(title)), "IM 5 is with zainab and IM 6 is in the store.")
    expect tab.value(css(on_card(title, "textarea"))) == "Nearly"

    tab.click(css(on_card(title, "label"), text: "Mismatch"))
    tab.click(css(on_card(title, "button.primary")))
    expect tab.texts(css(".log p"))[0] == "Nearly"
      and tab.texts(css(".log .badge"))[0] == "Mismatch"
  })
}

test "a tray that has grown since it was pressed isn't taken out, and a lost reply makes one trip"
    with scenarios, test_tabs {
  play(() => {
    Desk { zainab, ann, .. } = empty_desk()
    ask(ann, "7A-8C")
    tab = zainab.open_tab("/desk/trays/7")
    tab.set_network(:late_request(2s))
    tab.click("Take out")
    ask(ann, "7B-5D")
    expect becomes_true(15s, () => tab.has_text(css("body"), out_of_date))
    expect holders(zainab) == "--------"

    expect becomes_true(15s, () => tab.is_visible("IM 5"))
    tab.set_network(:lost_reply(1))
    tab.click("Take out")
    expect becomes_true(30s, () => tab.is_visible("Took 3 pieces out to your bench."))
    expect holders(zainab) == "----z-zz" and move_counts(zainab) == "00001011"
  })
}

test "a tray's pieces and notes come before its tests on a phone, and beside them on a wide screen"
    with scenarios, test_tabs {
  play(() => {
    zainab = busy_desk().zainab
    write_note(zainab, "1C-4A", "Flaking")
    expect_pieces_first(zainab.open_tab("/desk/trays/1"))
  })
}
