// What catalogers find, and what that means for a request.
import ./pairs { NamedPair }

pub table Verdict | title: Str {
  join            | "Join"
  mismatch        | "Mismatch"
  uncertain       | "Uncertain"
}

// What a line of the desk's log says happened. `noted` is a handling note that was saved by itself.
pub type LogKind = recorded(Verdict) | undone | noted

// An open test may still be given a result.
pub table Status | title: Str  | is_open: Bool {
  waiting        | "Waiting"   | true
  uncertain      | "Uncertain" | true
  ruled_out      | "Ruled out" | false
  mismatch       | "Mismatch"  | false
  joined         | "Joined"    | false
}

// A status is never saved, but always worked out from the results that stand. So undoing a join has
// nothing to put back, and can't miss a request.
pub table status_of(verdict: Verdict?, has_taken_edge: Bool) -> Status {
  some(:join)      | _     => :joined
  some(:mismatch)  | _     => :mismatch
  _                | true  => :ruled_out
  some(:uncertain) | false => :uncertain
  none             | false => :waiting
}

// A join, as everyone may see it.
pub data Join { test: NamedPair, credit: Text, at: Moment }
