// What the brief promises about joins, as stories that are proved for any saved data and any other
// test. Nothing calls these.
import server/saved_state { Tx }
import ../share/pairs { Pair }
import ./state { State }

pub fn a_join_settles_just_its_rivals(
  edit db: State,
  edit tx: Tx,
  joined: Pair,
  other: Pair,
) -> Bool fails nothing {
  claim result

  if other == joined { return true }
  before = db.status(other)
  db.record(edit tx, joined, :join, "") catch _ { return true }
  is_rival = other.has(joined.first) or other.has(joined.second)
  db.status(other) == if is_rival and before.is_open { :ruled_out } else { before }
}

pub fn undoing_a_join_restores_them(edit db: State, edit tx: Tx, joined: Pair, other: Pair) -> Bool
    fails nothing {
  claim result

  if other == joined { return true }
  before = db.status(other)
  db.record(edit tx, joined, :join, "") catch _ { return true }
  db.undo(edit tx, joined, "") catch _ { return false }
  db.status(other) == before
}

// However many results have come and gone, no request is left ruled out with no join in its way.
pub fn only_a_standing_join_rules_out(db: State, test: Pair) -> Bool fails nothing {
  claim result

  db.status(test) is not :ruled_out or db.is_taken(test.first) or db.is_taken(test.second)
}
