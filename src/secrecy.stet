// Proves that a scholar can't tell what anyone else has asked for, what a handling note says or who
// has a piece, and that a shelf isn't copied to where they could see it. Nothing calls this code.
// It makes the same call on two servers, and compares what comes of it, refusals included.
import calls { Edit, Seen }
import server/backend { Staff, Tx, User }
import ../share/entries { Entry }
import ../share/fragments { FragmentId, Remarks, Shelf }
import ../share/pairs { Edge, Pair }
import ../share/places { Errand, SeenPiece }
import ../share/results { EdgeRevisions, Verdict }
import ../share/searches { ListQuery, SearchText }
import ./account
import ./asking
import ./catalog
import ./cataloging
import ./deciding { Standing }
import ./history
import ./moving
import ./overview
import ./photos
import ./state { State }

// All that a scholar may know. The two can differ in anything else: in everyone else's requests,
// in the scholar's own turn in a line, in the whole log, in where the pieces are, and in any table
// that's added later.
spec fn look_alike(one: State, other: State, user_id: Str) -> Bool {
  identical(one.fragments, other.fragments) and look_alike_outside_catalog(one, other, user_id)
}

spec fn look_alike_outside_catalog(one: State, other: State, user_id: Str) -> Bool {
  identical(one.names, other.names)
    and identical(one.photos, other.photos)
    and identical(one.findings, other.findings)
    and every pair: Pair {
      one.line(pair).first_where(ask => ask.asker_id == user_id)
        == other.line(pair).first_where(ask => ask.asker_id == user_id)
    }
}

type Outcome<T, E> = replied(T) | refused(E)

fn outcome<T, E>(call: fn() -> T fails E) -> Outcome<T, E> {
  :replied(call() catch failure { return :refused(failure) })
}

// ## What a scholar is sent

// Every read of the saved data that a scholar may make, but for their own list. Add each new one.
pub type Read =
  | list(ListQuery)
  | suggest(typed: SearchText)
  | record(FragmentId)
  | record_if_any(FragmentId?)
  | overview(page: Int)
  | photo(FragmentId)
  | my_name

pub fn reading_tells_nothing(one: State, other: State, user: User, asked: Read) -> ProofOnly<Bool>
    fails nothing {
  proved require look_alike(one, other, user.id)
  claim result

  match asked {
    :list(query) => agree(one, other, db => catalog.list(user, db, query))
    :suggest(typed) => agree(one, other, db => catalog.suggest(user, db, typed))
    :record(id) => agree(one, other, db => catalog.record(user, db, id))
    :record_if_any(id) => agree(one, other, db => catalog.record_if_any(user, db, id))
    :overview(page) => agree(one, other, db => overview.get(user, db, page))
    :photo(id) => agree(one, other, db => photos.file_of(db, id))
    :my_name => agree(one, other, db => account.my_name(user, db))
  }
}

fn agree<T, E>(one: State, other: State, query: fn(State) -> T fails E) -> ProofOnly<Bool> {
  (first, second) = (outcome(() => query(one)), outcome(() => query(other)))
  proof_only(identical(first, second))
}

pub fn own_list_tells_nothing(one: State, other: State, user: User) -> ProofOnly<Bool>
    fails nothing {
  proved require look_alike(one, other, user.id)
  claim result

  // The two lists are made from the same pairs in the same order, and each pair gives the same row.
  (pairs, other_pairs) = (one.own_pairs(user), other.own_pairs(user))
  prove every pair: Pair {
    one.has_asked(user.id, pair) == other.has_asked(user.id, pair)
  }

  proof same_members_sorted(pairs, other_pairs, (a, b) => a < b)
  rows = pairs.map(pair => asking.own_request(user, one, pair))
  other_rows = other_pairs.map(pair => asking.own_request(user, other, pair))
  prove every i in 0..pairs.size { identical(rows[i], other_rows[i]) }
  prove identical(rows, other_rows)
  prove identical(rows.sorted_by(it => it.asked_at), other_rows.sorted_by(it => it.asked_at))

  agree(one, other, db => asking.mine(user, db))
}

// ## What a scholar changes

// Every change that a scholar may make to the requests.
pub type Write =
  | propose(one: Edge, other: Edge, reason: Remarks)
  | withdraw(Pair)
  | change_edges(Pair, one: Edge, other: Edge)

fn make(write: Write, user: User, edit db: State, edit tx: Tx) {
  match write {
    :propose(one, other, reason) => asking.propose(user, edit db, edit tx, one, other, reason)
    :withdraw(pair) => asking.withdraw(user, edit db, edit tx, pair)
    :change_edges(pair, one, other) => asking.change_edges(user, edit db, edit tx, pair, one, other)
  }
}

// The servers still look alike afterward, so no run of calls tells them apart either.
pub fn writing_tells_nothing(
  edit one: State,
  edit other: State,
  user: User,
  edit tx: Tx,
  write: Write,
) -> ProofOnly<Bool> fails nothing {
  proved require look_alike(one, other, tx.user_id) and user.id == tx.user_id
  claim result

  // Their limit counts the same pairs on both.
  prove every pair: Pair {
    one.has_asked(user.id, pair) == other.has_asked(user.id, pair)
  }

  proof same_members_sorted(one.own_pairs(user), other.own_pairs(user), (a, b) => a < b)
  prove asking.untried_count(user, one) == asking.untried_count(user, other)

  first = outcome(() => make(write, user, edit one, edit tx))
  second = outcome(() => make(write, user, edit other, edit tx))
  proof_only(identical(first, second) and look_alike(one, other, tx.user_id))
}

// When someone asks, withdraws or changes edges, the server looks the same to everyone else.
pub fn nobody_else_sees_a_write(
  edit db: State,
  user: User,
  edit tx: Tx,
  write: Write,
  watcher_id: Str,
) -> ProofOnly<Bool> fails nothing {
  proved require watcher_id != tx.user_id
  claim result

  _ = outcome(() => make(write, user, edit db, edit tx))
  proof_only(look_alike(old db, db, watcher_id))
}

// ## What the desk changes

// A result is public, but it gives away neither its note nor who asked, except for a join's first.
pub fn a_result_tells_only_itself(
  edit one: State,
  edit other: State,
  staff: Staff,
  edit tx: Tx,
  seen: (Seen<Standing>, Seen<Standing>),
  card_revisions: (EdgeRevisions, EdgeRevisions),
  verdict: Verdict,
  notes: (Remarks, Remarks),
  watcher_id: Str,
) -> ProofOnly<Bool> fails nothing {
  spec pair = seen.0.value.pair
  proved require look_alike(one, other, watcher_id) and seen.1.value.pair == pair
  proved require verdict is not :join
    or one.line(pair).first()?.asker_id == other.line(pair).first()?.asker_id
  claim result

  // Only the cataloger is told of a refusal, and it saves nothing.
  deciding.record(staff, edit one, edit tx, seen.0, card_revisions.0, verdict, notes.0) catch _ {
    return proof_only(true)
  }

  deciding.record(staff, edit other, edit tx, seen.1, card_revisions.1, verdict, notes.1) catch _ {
    return proof_only(true)
  }

  proof_only(look_alike(one, other, watcher_id))
}

pub fn an_undoing_keeps_its_reason(
  edit one: State,
  edit other: State,
  staff: Staff,
  edit tx: Tx,
  seen: (Seen<Standing>, Seen<Standing>),
  reasons: (Remarks, Remarks),
  watcher_id: Str,
) -> ProofOnly<Bool> fails nothing {
  proved require look_alike(one, other, watcher_id) and seen.0.value.pair == seen.1.value.pair
  claim result

  deciding.undo(staff, edit one, edit tx, seen.0, reasons.0) catch _ { return proof_only(true) }
  deciding.undo(staff, edit other, edit tx, seen.1, reasons.1) catch _ { return proof_only(true) }
  proof_only(look_alike(one, other, watcher_id))
}

// A note that's saved by itself doesn't even show that there is one.
pub fn nobody_sees_a_note(
  edit db: State,
  staff: Staff,
  edit tx: Tx,
  pair: Pair,
  note: Remarks,
  watcher_id: Str,
) -> ProofOnly<Bool> fails nothing {
  claim result

  _ = outcome(() => history.add_note(staff, edit db, edit tx, pair, note))
  proof_only(look_alike(old db, db, watcher_id))
}

pub type Move = take_out(Errand) | take_over(FragmentId) | put_back(FragmentId, told_waiting: Size)

// Nor does a move show.
pub fn nobody_sees_a_move(
  edit db: State,
  staff: Staff,
  edit tx: Tx,
  move: Move,
  seen: List<SeenPiece>,
  watcher_id: Str,
) -> ProofOnly<Bool> fails nothing {
  claim result

  _ = outcome(() => match move {
    :take_out(errand) => moving.take_out(staff, edit db, edit tx, errand, seen)
    :take_over(id) => moving.take_over(staff, edit db, edit tx, id, seen)
    :put_back(id, told_waiting) => moving.put_back(staff, edit db, edit tx, id, seen, told_waiting)
  })

  proof_only(look_alike(old db, db, watcher_id))
}

// ## Where a fragment is kept
// The compiler keeps a scholar's calls away from a fragment's shelf (state.stet). These show that
// the desk saves it nowhere else.

spec fn look_alike_but_for_shelves(one: State, other: State, user_id: Str) -> Bool {
  look_alike_outside_catalog(one, other, user_id) and every id: FragmentId {
    one.fragments.row(id)?.details == other.fragments.row(id)?.details
      and one.fragments.row(id)?.edges == other.fragments.row(id)?.edges
  }
}

pub fn adding_hides_the_shelf(
  edit one: State,
  edit other: State,
  staff: Staff,
  entry: Entry,
  other_shelf: Shelf,
  watcher_id: Str,
) -> ProofOnly<Bool> fails nothing {
  proved require look_alike(one, other, watcher_id)
  claim result

  first = outcome(() => cataloging.add(staff, edit one, entry))
  second = outcome(() => cataloging.add(staff, edit other, Entry { ..entry, shelf: other_shelf }))
  proof_only(identical(first, second) and look_alike_but_for_shelves(one, other, watcher_id))
}

pub fn correcting_hides_the_shelf(
  edit one: State,
  edit other: State,
  staff: Staff,
  id: FragmentId,
  seen: (Entry, Entry),
  entry: Entry,
  other_shelf: Shelf,
  watcher_id: Str,
) -> ProofOnly<Bool> fails nothing {
  proved require look_alike_but_for_shelves(one, other, watcher_id)
  claim result

  (change, other_change) =
    (Edit.of(seen.0, entry), Edit.of(seen.1, Entry { ..entry, shelf: other_shelf }))

  // Labels are read beside the saved edges, and those are the same on both servers.
  prove if one.fragments.row(id) is some(saved) and other.fragments.row(id) is some(other_saved) {
    identical(saved.edges, other_saved.edges)
  }

  _ = cataloging.update(staff, edit one, id, change) catch _ { return proof_only(true) }
  _ = cataloging.update(staff, edit other, id, other_change) catch _ { return proof_only(true) }
  prove one.fragments.row(id)?.details == other.fragments.row(id)?.details
  prove one.fragments.row(id)?.edges == other.fragments.row(id)?.edges
  proof_only(look_alike_but_for_shelves(one, other, watcher_id))
}
