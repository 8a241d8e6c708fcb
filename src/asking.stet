// A scholar's own requests. No answer or refusal here depends on what anyone else is waiting on.
import calls
import server/backend { Tx, User }
import ../share/fragments { Remarks }
import ../share/pairs { Edge, NamedPair, Pair }
import ../share/results { Join, Status }
import ./account
import ./naming
import ./roles { Role }
import ./state { Ask, State, max_untried }

pub type Credit = own | other(name: Text)

// It has a `credit` once it's joined, and `blockers` while it's ruled out.
pub data OwnRequest {
  test: NamedPair,
  reason: Text,
  asked_at: Moment,
  status: Status,
  tried_at: Moment?,
  credit: Credit?,
  blockers: List<Join>,
}

// Gives the newest first.
export query mine(user: User, db: State) -> List<OwnRequest> {
  // It has every test that they've asked for, and no other, each with its status.
  claim succeeds and every pair: Pair {
    db.has_asked(user.id, pair) == any request in result { request.test.pair == pair }
  }

  claim succeeds and every request in result { request.status == db.status(request.test.pair) }

  requests = db.own_pairs(user).map(pair => own_request(user, db, pair))
  requests.sorted_by(request => request.asked_at).reversed()
}

pub fn own_request(user: User, db: State, pair: Pair) -> OwnRequest {
  claim result.test.pair == pair and result.status == db.status(pair)
  claim result.blockers == naming.blockers(db, pair)

  // They're told that the credit is theirs just when it is, and otherwise whose it is.
  claim result.credit == match db.findings.row(pair)?.credited_id {
    none => none
    some(id) if id == user.id => some(Credit.own)
    some(id) => some(Credit.other(db.names.row(id) else ""))
  }

  ask = db.own_ask(user, pair) else panic("the pair came from their own requests")
  finding = db.findings.get(pair)
  OwnRequest {
    test: naming.pair(db, pair),
    reason: ask.reason,
    asked_at: ask.at,
    status: db.status(pair),
    tried_at: finding?.at,
    credit: finding?.credited_id.map(id => credit_for(user, db, id)),
    blockers: naming.blockers(db, pair),
  }
}

fn credit_for(user: User, db: State, credited_id: Str) -> Credit {
  if credited_id == user.id { :own } else { :other(account.name_of(db, credited_id)) }
}

// A request for an edge that's taken is accepted. It's ruled out until that join is undone.
export mutation propose(
  user: User,
  edit db: State,
  edit tx: Tx,
  one: Edge,
  other: Edge,
  reason: Remarks,
) {
  // The rules would all hold if every request were refused, so this says exactly when one is saved.
  claim succeeds
    == (old db.lists(one)
      and old db.lists(other)
      and Pair.between(one, other) is some(asked)
      and not old db.findings.has(asked)
      and not old db.has_asked(tx.user_id, asked)
      and (user.role >= Role.cataloger.rank()
        or old db.own_pairs(user).count(it => db.findings.row(it) is none) < max_untried))

  // It goes last in its line, and no other line changes.
  claim every test: Pair {
    if succeeds and test.has(one) and test.has(other) {
      db.line(test) == old db.line(test) + [Ask { asker_id: tx.user_id, reason, at: tx.now }]
    } else {
      db.line(test) == old db.line(test)
    }
  }

  pair = Pair.between(one, other) else fail calls.invalid("Choose two different fragments.")
  check_may_join_line(db, tx, pair)

  if user.role < Role.cataloger.rank() and untried_count(user, db) >= max_untried {
    fail calls.invalid(
      "You have {max_untried} requests that haven't been tried. Withdraw one, or wait for a result."
    )
  }

  db.add_ask(tx, pair, reason)
}

fn check_may_join_line(db: State, tx: Tx, pair: Pair) {
  if not db.has_edges(pair) {
    fail calls.invalid("One of those edges is no longer in the catalog. Choose again.")
  }

  if db.has_caller_in_line(tx, pair) { fail calls.invalid("You've already asked for this test.") }

  if db.findings.has(pair) {
    fail calls.invalid("These edges have already been tried together.")
  }
}

pub fn untried_count(user: User, db: State) -> Int {
  db.own_pairs(user).count(pair => not db.findings.has(pair))
}

// allow(mass-assignment): the pair only finds a row.
export mutation withdraw(_: User, edit db: State, edit tx: Tx, pair: Pair) {
  claim succeeds == not old db.findings.has(pair)

  // The caller leaves this line, everyone else keeps their turn, and no other line changes.
  claim every test: Pair {
    if succeeds and test == pair {
      db.line(test) == (old db.line(test)).filter(ask => ask.asker_id != tx.user_id)
    } else {
      db.line(test) == old db.line(test)
    }
  }

  if db.findings.has(pair) {
    fail calls.invalid("This has been tried, so it can't be withdrawn.")
  }

  db.remove_ask(tx, pair)
}

// Makes the caller's request for `pair` one for other edges of the same two fragments.
// allow(mass-assignment): the pair only finds a row.
export mutation change_edges(
  _: User,
  edit db: State,
  edit tx: Tx,
  pair: Pair,
  one: Edge,
  other: Edge,
) {
  spec before = old db
  spec is_same = pair.has(one) and pair.has(other)

  // This says exactly when it's accepted, which doesn't depend on how many requests they have.
  claim succeeds
    == (before.has_asked(tx.user_id, pair)
      and not before.findings.has(pair)
      and pair.names(one.fragment)
      and pair.names(other.fragment)
      and Pair.between(one, other) is some(asked)
      and (is_same
        or (before.lists(one)
          and before.lists(other)
          and not before.findings.has(asked)
          and not before.has_asked(tx.user_id, asked))))

  claim if fails or is_same { identical(db, before) }
  claim db.differs_only_in_requests(before)

  // It leaves its line, and goes last in the new one with its reason and date. No other changes.
  claim if succeeds and not is_same {
    before.line(pair).first_where(it => it.asker_id == tx.user_id) is some(ask)
      and every test: Pair {
        if test == pair {
          db.line(test) == before.line(test).filter(it => it.asker_id != tx.user_id)
        } else if test.has(one) and test.has(other) {
          db.line(test) == before.line(test) + [ask]
        } else {
          db.line(test) == before.line(test)
        }
      }
  }

  // However old the request is, whoever else was first for a credit still is.
  claim every test: Pair {
    if before.line(test).first() is some(first) and first.asker_id != tx.user_id {
      db.line(test).first() == first
    }
  }

  if not db.has_caller_in_line(tx, pair) { fail calls.invalid("You no longer have this request.") }
  if db.findings.has(pair) {
    fail calls.invalid("This request has been tried, so it can't be changed.")
  }

  chosen = pair.with_edges(one, other)
    else fail calls.invalid("Choose one edge on each of this request's two fragments.")
  if chosen == pair { return }
  check_may_join_line(db, tx, chosen)
  db.change_ask(tx, pair, chosen)
}
