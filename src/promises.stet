// What's promised about joins and changes, as stories that are proved for any saved data and any
// other test. Nothing calls these.
import server/backend { User }
import server/saved_state { Tx }
import ../share/pairs { Edge, Pair }
import ./asking
import ./state { State }

pub fn a_join_settles_just_its_rivals(
  edit db: State,
  edit tx: Tx,
  joined: Pair,
  other: Pair,
) -> Bool fails nothing {
  claim result

  if other == joined { return true }
  before = db.status(other)
  db.record(edit tx, joined, :join, "") catch _ { return true }
  is_rival = other.has(joined.first) or other.has(joined.second)
  db.status(other) == if is_rival and before.is_open { :ruled_out } else { before }
}

pub fn undoing_a_join_restores_them(edit db: State, edit tx: Tx, joined: Pair, other: Pair) -> Bool
    fails nothing {
  claim result

  if other == joined { return true }
  before = db.status(other)
  db.record(edit tx, joined, :join, "") catch _ { return true }
  db.undo(edit tx, joined, "") catch _ { return false }
  db.status(other) == before
}

// However many results have come and gone, no request is left ruled out with no join in its way.
pub fn only_a_standing_join_rules_out(db: State, test: Pair) -> Bool fails nothing {
  claim result

  db.status(test) is not :ruled_out or db.is_taken(test.first) or db.is_taken(test.second)
}

pub fn a_change_leaves_as_many_requests(
  edit db: State,
  user: User,
  edit tx: Tx,
  pair: Pair,
  one: Edge,
  other: Edge,
) -> Bool fails nothing {
  proved require user.id == tx.user_id
  claim result

  before = db.own_pairs(user)
  asking.change_edges(user, edit db, edit tx, pair, one, other) catch _ {
    return db.own_pairs(user).size == before.size
  }

  (after, chosen) = (db.own_pairs(user), Pair.between(one, other) else return false)
  prove every test: Pair { (test.has(one) and test.has(other)) == (test == chosen) }
  prove every test: Pair { after.has(test) == before.has(exchanged(test, pair, chosen)) }
  proof exchange_keeps_size(before, after, pair, chosen)
  after.size == before.size
}

spec fn exchanged(test: Pair, one: Pair, other: Pair) -> Pair {
  if test == one { other } else if test == other { one } else { test }
}

proof fn exchange_keeps_size(before: [Pair], after: [Pair], one: Pair, other: Pair) {
  require before.strictly_sorted((a, b) => a < b) and after.strictly_sorted((a, b) => a < b)
  require every test: Pair { after.has(test) == before.has(exchanged(test, one, other)) }
  claim after.size == before.size

  pigeonhole(after, test => exchanged(test, one, other), before)
  pigeonhole(before, test => exchanged(test, one, other), after)
}
