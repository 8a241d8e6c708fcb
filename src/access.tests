import calls { Edit }
import random
import extra/data_table { Query }
import server/access_test { Customer }
import server/request_search
import server/scenarios { Reply, TestClient, anonymous }
import server/two_worlds
import ../share/entries { Entry, Labels }
import ../share/fragments { Remarks, Shelf }
import ../share/places { SeenPiece }
import ../share/results { Verdict }
import ./asking
import ./benches
import ./catalog
import ./cataloging
import ./deciding
import ./history
import ./main { play }
import ./moving
import ./people
import ./test_page
import ./helpers/accounts { invite_and_withdraw, invited, joined, signed_in }
import ./helpers/catalog_entries { add_fragment, plain_entry, relabel }
import ./helpers/decisions { decide, make_join, seen_now, take_back, write_note }
import ./helpers/desks { Desk, busy_desk, open_desk }
import ./helpers/moves { put_back_now, seen_for, take_out_now, take_over_now }
import ./helpers/photographs { add_photo }
import ./helpers/requests { ask, change, change_of, proposal, withdraw_from, withdrawal }
import ./helpers/shorthand { pair_of }

// This fails if a user can see or change what's another's, or use what's only for staff. It finds
// each export by itself. What the app is meant to share is listed here.
test "each route keeps users apart" with scenarios {
  set_time_limit(5m)
  access_test.run(play, set_up_users, [
    :shared("/_calls/account/join"),
    :shared("/_calls/reset/*"),
    :shared("/_calls/catalog/*"),
    :shared("/_calls/overview/get"),
    :shared("GET /photos/:id"),
    :shared_input("POST /_calls/asking/propose", "fragment"),
    :shared_input("POST /_calls/asking/withdraw", "fragment"),
    :shared_input("POST /_calls/asking/change_edges", "fragment"),
  ])
}

// The test above lets a `:shared` route send anything. This one plays a scene twice, changing only
// a secret, and fails if any route then sends an outsider something different.
test "only the desk can tell what a scholar's email address is" with scenarios {
  set_time_limit(5m)
  two_worlds.run(play, worlds => {
    (admin, (bo, _)) = (signed_in("admin"), invited("bo"))
    _ = worlds.secretly_either(
      owner: admin,
      outsiders: [bo, anonymous()],
      () => admin.post_call(Server.people.invite("Ann", "ann@example.com", :scholar)),
      () => admin.post_call(Server.people.invite("Ann", "amy@example.com", :scholar)),
    )
  })
}

// List what a lower role may use after `except`, so that a route that's added later is refused too.
const only_for_admins = """
  /_calls/people/* except /_calls/people/list /_calls/people/invite /_calls/people/withdraw
  /_calls/people/set_disabled
  """

// This is called for each of two users, on one server. If the test can't make an export work, it
// prints a line to add here, and a release waits for that.
fn set_up_users(name: Str) -> Customer {
  (user, signed_out, admin) = (joined(name), joined("old-{name}"), signed_in("admin"))
  expect signed_out.post("/_calls/sign_out", "").status() == 204
  ((clerk, _), (leaver, leaver_id)) =
    (invited("clerk-{name}", :cataloger), invited("left-{name}", :cataloger))
  invite_and_withdraw(clerk, "guest-{name}")

  // The catalog is everyone's, so the user's name goes in their request and not in a museum number.
  count = clerk.send(Server.catalog.list(Query {})).total
  (one, other) = (add_fragment(clerk, "IM {count + 1}"), add_fragment(clerk, "IM {count + 2}"))
  _ = relabel(clerk, one, Labels { top: "A", right: "B" })
  add_photo(clerk, one)
  ask(user, "{one}A-{other}C", reason: "{name} knows this hand")
  ask(user, "{one}B-{other}B")
  withdraw_from(user, "{one}B-{other}B")
  ask(user, "{one}B-{other}A")
  change(user, "{one}B-{other}A", "{one}B-{other}D")
  decide(clerk, "{one}B-{other}D", :join)
  take_back(clerk, "{one}B-{other}D")
  decide(clerk, "{one}B-{other}D", :uncertain)
  write_note(clerk, "{one}A-{other}C", "Lift it from below")
  _ = clerk.send(Server.test_page.by_code(clerk.send(Server.history.file(one)).lines[0].test_code))
  take_out_now(clerk, :tray(one))
  take_over_now(admin, one)
  put_back_now(clerk, other)
  Customer {
    people: [user],
    staff: [copy admin, copy clerk],  // They may see every user's data.
    staff_only: [
      "/_calls/people/*", "/_calls/cataloging/*", "/_calls/deciding/*", "/_calls/trays/*",
      "/_calls/history/*", "/_calls/register/*", "/_calls/photos/*", "/_calls/moving/*",
      "/_calls/benches/*", "/_calls/test_page/*",
    ],
    refused: [(signed_out, "/_calls/account/my_name"), (clerk, only_for_admins)],
    leavers: [(leaver, admin.new_call(Server.people.set_disabled(leaver_id, true)))],
  }
}

// Bo asks for the same pair as Ann, and then withdraws, since those are the likeliest to give her
// away. One of her requests is ruled out and restored meanwhile.
test "a scholar can't tell what another has asked for" with scenarios {
  set_time_limit(5m)
  two_worlds.run(play, worlds => {
    (zainab, ann, bo) = (open_desk(3), joined("ann"), joined("bo"))
    _ = worlds.secretly(owner: ann, outsiders: [bo, anonymous()], () => {
      ask(ann, "1B-3D")
      ask(ann, "2C-3A")
      ann.post_call(proposal("1A-2C", "The same hand"))
    })

    withdraw_from(bo, "2C-3A")
    ask(bo, "2C-1A")
    ask(bo, "1A-3D")
    change(bo, "1A-3D", "1B-3D")
    withdraw_from(bo, "1B-3D")
    ask(bo, "1B-3D")
    withdraw_from(bo, "1B-3D")
    make_join(zainab, bo, "2B-3A")
    _ = bo.send(Server.asking.mine())
    take_back(zainab, "2B-3A")
  })
}

// Bo's request is older than Ann's. He changes it to the edges that she has left, and then to hers.
test "a scholar can't tell what another has changed, even by changing to the same edges"
    with scenarios {
  set_time_limit(5m)
  two_worlds.run(play, worlds => {
    (_, ann, bo) = (open_desk(2), joined("ann"), joined("bo"))
    ask(bo, "1D-2D")
    _ = worlds.secretly(owner: ann, outsiders: [bo, anonymous()], () => {
      ask(ann, "1A-2C")
      ann.post_call(change_of("1A-2C", "1B-2C"))
    })

    expect change(bo, "1B-2C", "1C-2C") fails _
    change(bo, "1D-2D", "1A-2C")
    change(bo, "1A-2C", "1B-2C")
    _ = bo.send(Server.asking.mine())
  })
}

test "a scholar can't tell who else asked for a test that didn't join" with scenarios {
  set_time_limit(5m)
  verdict = each(Verdict.mismatch, :uncertain)
  two_worlds.run(play, worlds => {
    (zainab, ann, bo) = (open_desk(2), joined("ann"), joined("bo"))
    _ = worlds.secretly(owner: ann, outsiders: [bo], () => {
      ann.post_call(proposal("1A-2C", "A wild guess"))
    })

    ask(bo, "1A-2C")
    decide(zainab, "1A-2C", verdict)
    expect withdraw_from(bo, "1A-2C") fails _
    ask(bo, "1B-2C")
    expect change(bo, "1B-2C", "1A-2C") fails _
    change(bo, "1B-2C", "1D-2C")
  })
}

const rivals: List<Str> = ["1A-2A", "1A-3A", "2A-3A", "1B-2B", "2B-3B", "1B-3B"]

// secrecy.stet proves this of the exports, and here it's tried on the whole server. Ann is first in
// line for every other pair, so joining one of those would rightly name her.
test "a scholar can't tell what another has asked for, in a long random run" with scenarios {
  set_time_limit(5m)
  parity = each(0, 1)
  two_worlds.run(play, worlds => {
    (zainab, ann, bo) = (open_desk(3), joined("ann"), joined("bo"))
    _ = worlds.secretly(owner: ann, outsiders: [bo], () => {
      for at, test in rivals {
        if at % 2 == parity { ask(ann, test) }
      }

      ann.post_call(proposal("1C-3C", "The same hand"))
    })

    var rng = random.new(parity)
    for _ in 0..60 {
      at = rng.below(rivals.size)
      test = rivals[at]
      own = bo.send(Server.asking.mine()).first_where(it => it.test.pair == pair_of(test))
      verdict = if at % 2 == parity { [Verdict.mismatch, :uncertain][rng.below(2)] } else { :join }
      match rng.below(4) {
        0 | 1 => _ = bo.post_call(proposal(test))
        2 => _ = bo.post_call(withdrawal(test))
        _ if own?.tried_at is not none => take_back(zainab, test)
        else => if own?.status == :waiting { decide(zainab, test, verdict) }
      }
    }
  })
}

test "a scholar can't tell what a handling note says, or where a fragment is kept" with scenarios {
  set_time_limit(5m)
  two_worlds.run(play, worlds => {
    (zainab, ann) = (open_desk(2), joined("ann"))
    ask(ann, "1A-2C")
    _ = worlds.secretly_either(
      owner: zainab,
      outsiders: [ann, anonymous()],
      () => write_secrets(zainab, "Crumbling", "Vault"),
      () => write_secrets(zainab, "Sound", "Attic"),
    )

    expect withdraw_from(ann, "1A-2C") fails _
  })
}

fn write_secrets(cataloger: TestClient, note: Remarks, shelf: Shelf) -> Reply {
  decide(cataloger, "1A-2C", :join, note)
  cataloger.post_call(Server.cataloging.add(Entry { ..plain_entry("IM 3"), shelf }))
}

test "a scholar can't tell that a note has been saved by itself" with scenarios {
  set_time_limit(5m)
  two_worlds.run(play, worlds => {
    (zainab, ann) = (open_desk(3), joined("ann"))
    make_join(zainab, ann, "1B-2D")
    ask(ann, "1A-2C")
    ask(ann, "2A-3C")
    withdraw_from(ann, "2A-3C")
    _ = worlds.secretly(owner: zainab, outsiders: [ann, anonymous()], () => {
      write_note(zainab, "1B-2D", "Glued")
      write_note(zainab, "1A-2C", "Crumbling")
      zainab.post_call(Server.history.add_note(pair_of("2A-3C"), "A flake came off"))
    })

    withdraw_from(ann, "1A-2C")
    ask(ann, "2A-3C")
    change(ann, "2A-3C", "2B-3C")
  })
}

test "a scholar can't tell that pieces are kept together, or why a join was undone" with scenarios {
  set_time_limit(5m)
  two_worlds.run(play, worlds => {
    (zainab, ann) = (open_desk(3), joined("ann"))
    make_join(zainab, ann, "1B-2D")
    make_join(zainab, ann, "2B-3D")
    ask(ann, "2B-1A")
    _ = worlds.secretly_either(
      owner: zainab,
      outsiders: [ann],
      () => reshelve_and_undo(zainab, ["Vault", "Vault", "Vault"], "Crumbling"),
      () => reshelve_and_undo(zainab, ["Loft", "Attic", ""], "The lines don't run on"),
    )

    withdraw_from(ann, "2B-1A")
    ask(ann, "1C-3A")
  })
}

fn reshelve_and_undo(cataloger: TestClient, shelves: [Shelf], reason: Remarks) -> Reply {
  for at, shelf in shelves {
    saved = cataloger.send(Server.cataloging.entry(at + 1))
    _ = cataloger.send(Server.cataloging.update(at + 1, Edit.of(saved, Entry { ..saved, shelf })))
  }

  cataloger.post_call(Server.deciding.undo(seen_now(cataloger, "2B-3D"), reason))
}

test "a scholar can't tell that pieces have been moved, or who has them" with scenarios {
  set_time_limit(5m)
  two_worlds.run(play, worlds => {
    Desk { zainab, omar, ann } = busy_desk()
    _ = worlds.secretly(owner: zainab, outsiders: [ann, anonymous()], () => {
      take_out_now(omar, :tray(1))
      put_back_now(zainab, 2)
      take_over_now(zainab, 3)
      zainab.post_call(Server.moving.take_out(:group(6), seen_for(zainab, :group(6))))
    })

    withdraw_from(ann, "1B-3D")
    withdraw_from(ann, "2B-3A")
    ask(ann, "5A-7C")
    change(ann, "5A-7C", "5C-7A")

    // These guesses would be right if the pieces had stayed in the store.
    guess: List<SeenPiece> = [SeenPiece { id: 3, move_count: 0 }]
    expect ann.send(Server.moving.take_out(:group(3), guess)) fails e and e.kind is :forbidden
    expect ann.send(Server.moving.take_over(3, guess)) fails e and e.kind is :forbidden
    expect ann.send(Server.moving.put_back(3, guess, 0)) fails e and e.kind is :forbidden
    expect ann.send(Server.history.file(3)) fails e and e.kind is :forbidden
    expect ann.send(Server.benches.list()) fails e and e.kind is :forbidden
    own_id = zainab.send(Server.benches.list()).own_id
    expect ann.send(Server.benches.get(own_id)) fails e and e.kind is :forbidden
  })
}

test "no request breaks a rule or panics" (seed: request_search.Seed) with scenarios {
  set_time_limit(5m)
  request_search.run(play, seed, set_up_users)
}
