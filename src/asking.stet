// A scholar's own requests. No answer or refusal here depends on what anyone else is waiting on.
import calls
import server/backend { Tx, User }
import ../share/fragments { Remarks }
import ../share/pairs { Edge, NamedPair, Pair }
import ../share/results { Join, Status }
import ./account
import ./naming
import ./state { State }

pub type Credit = own | other(name: Text)

// It has a `credit` once it's joined, and `blockers` while it's ruled out.
pub data OwnRequest {
  test: NamedPair,
  reason: Text,
  asked_at: Moment,
  status: Status,
  tried_at: Moment?,
  credit: Credit?,
  blockers: List<Join>,
}

// Gives the newest first.
export query mine(user: User, db: State) -> List<OwnRequest> {
  requests = db.own_pairs(user).filter_map(pair => own_request(user, db, pair))
  requests.sorted_by(request => request.asked_at).reversed()
}

fn own_request(user: User, db: State, pair: Pair) -> OwnRequest? {
  ask = try db.own_ask(user, pair)
  finding = db.findings.get(pair)
  OwnRequest {
    test: naming.pair(db, pair),
    reason: ask.reason,
    asked_at: ask.at,
    status: db.status(pair),
    tried_at: finding?.at,
    credit: finding?.credited_id.map(id => credit_for(user, db, id)),
    blockers: naming.blockers(db, pair),
  }
}

fn credit_for(user: User, db: State, credited_id: Str) -> Credit {
  if credited_id == user.id { :own } else { :other(account.name_of(db, credited_id)) }
}

// A request for an edge that's taken is accepted. It's ruled out until that join is undone.
export mutation propose(
  user: User,
  edit db: State,
  edit tx: Tx,
  one: Edge,
  other: Edge,
  reason: Remarks,
) {
  pair = Pair.between(one, other) else fail calls.invalid("Choose two different fragments.")
  if not db.has_edges(pair) {
    fail calls.invalid("One of those edges is no longer in the catalog. Choose again.")
  }

  if db.own_ask(user, pair) is not none {
    fail calls.invalid("You've already asked for this test.")
  }

  if db.findings.has(pair) {
    fail calls.invalid("These edges have already been tried together.")
  }

  db.add_ask(tx, pair, reason)
}

// allow(mass-assignment): the pair only finds a row.
export mutation withdraw(_: User, edit db: State, edit tx: Tx, pair: Pair) {
  if db.findings.has(pair) {
    fail calls.invalid("This has been tried, so it can't be withdrawn.")
  }

  db.remove_ask(tx, pair)
}
