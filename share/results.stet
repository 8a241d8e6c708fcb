// What catalogers find, and what that means for a request.
import ./pairs { NamedPair }

pub table Verdict | title: Str {
  join            | "Join"
  mismatch        | "Mismatch"
  uncertain       | "Uncertain"
}

// What a line of the desk's log says happened. `noted` is a handling note that was saved by itself.
pub type LogKind = recorded(Verdict) | undone | noted

// An open test may still be given a result.
pub table Status | title: Str  | is_open: Bool {
  waiting        | "Waiting"   | true
  uncertain      | "Uncertain" | true
  ruled_out      | "Ruled out" | false
  mismatch       | "Mismatch"  | false
  joined         | "Joined"    | false
}

// A status is never saved, but always worked out from the results that stand. So undoing a join has
// nothing to put back, and can't miss a request.
pub table status_of(verdict: Verdict?, has_taken_edge: Bool) -> Status {
  some(:join)      | _     => :joined
  some(:mismatch)  | _     => :mismatch
  _                | true  => :ruled_out
  some(:uncertain) | false => :uncertain
  none             | false => :waiting
}

// A join, as everyone may see it.
pub data Join { test: NamedPair, credit: Text, at: Moment }

// The revisions of a pair's two edges. Each goes up when a correction shifts that edge.
pub data EdgeRevisions { first: Int, second: Int }

// A refusal for a shifted edge has this as its code, so the page knows just which shifts it told
// of.
pub fn EdgeRevisions.refusal_code(self) -> Text { "edge_moved {@first} {@second}" }

pub fn EdgeRevisions.from_refusal_code(code: Str) -> EdgeRevisions? {
  ["edge_moved", first, second] = code.words().list() else return none
  EdgeRevisions { first: try first.to_int(), second: try second.to_int() }
}
