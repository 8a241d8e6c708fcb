// What a correction does to a fragment's edges. It may shift one, which the app's messages call
// moving it. An edge that has a result can't be shifted, and any other gets a new revision, so that
// a result can be checked against its card.
part of state

// An edge shifts if it goes to another side, or changes order with one that's on its side both
// before and after. Being added or removed isn't a shift.
fn has_shifted(label: Str, before: [BrokenEdge], after: [BrokenEdge]) -> Bool {
  // The rules and the code both call this, so only this claim would notice a mistake in it.
  claim if has_each_label_once(before) and has_each_label_once(after) {
    result == any from, was in before {
      any to, now in after {
        was.label == label
          and now.label == label
          and (was.side != now.side or any i, other in before {
            other.side == was.side
              and any j, same in after { same == other and (i < from) != (j < to) }
          })
      }
    }
  }

  from = before.find_where(edge => edge.label == label) else return false
  to = after.find_where(edge => edge.label == label) else return false
  side = before[from].side
  after[to].side != side
    or before[..from].any(edge => edge.side == side and after[to..].has(edge))
    or before[from..].any(edge => edge.side == side and after[..to].has(edge))
}

spec fn has_each_label_once(edges: [BrokenEdge]) -> Bool {
  every i, one in edges {
    every j, other in edges { i == j or one.label != other.label }
  }
}

// Removing a label counts along with shifting it, since it could then be added on another side.
fn is_shifted_or_removed(label: Str, before: [BrokenEdge], after: [BrokenEdge]) -> Bool {
  has_shifted(label, before, after) or not after.any(it => it.label == label)
}

// Finds a test whose result would stand on another edge, if this fragment's were so corrected.
pub fn State.result_shifted_by(
  self,
  id: FragmentId,
  before: [BrokenEdge],
  after: [BrokenEdge],
) -> Pair? {
  // The rules and the code both call this, so only these claims would notice a mistake in it.
  claim if result is some(pair) {
    @findings.row(pair) is not none and has_shifted_edge(pair, id, before, after)
  }

  claim every pair: Pair {
    if @findings.row(pair) is not none and has_shifted_edge(pair, id, before, after) {
      result is not none
    }
  }

  tried = @findings.all_with_key(it => it.fragment, id).keys()
  tried.first_where(pair => has_shifted(pair.edge_on(id).label, before, after))
}

spec fn has_shifted_edge(
  test: Pair,
  id: FragmentId,
  before: [BrokenEdge],
  after: [BrokenEdge],
) -> Bool {
  (test.first.fragment == id and has_shifted(test.first.label, before, after))
    or (test.second.fragment == id and has_shifted(test.second.label, before, after))
}

// Goes up whenever a correction shifts or removes this edge, so it tells even if that was undone.
pub fn State.edge_revision(self, edge: Edge) -> Int {
  @edge_revisions.get((edge.fragment, edge.label)) else 0
}

pub fn State.correct(edit self, id: FragmentId, corrected: Fragment) {
  // A new revision stops a colleague's result, so an edge gets one just if it's shifted or removed.
  claim (old @fragments).row(id) is some(was) and every edge: Edge {
    is_removed = has_label(was.edges, edge.label) and not has_label(corrected.edges, edge.label)
    (@edge_revision(edge) != old @edge_revision(edge))
      == (edge.fragment == id
        and (is_removed or has_shifted(edge.label, was.edges, corrected.edges)))
  }

  claim if old @is_valid() and old @has_asked_labels(id, corrected.edges) { @is_valid() }

  edges = @fragments.get(id)?.edges else panic("only a fragment in the catalog is corrected")
  revise(edit @edge_revisions, id, edges, corrected.edges)
  @fragments.put(id, corrected)
}

// Whether these edges have each of this fragment's labels that a request names.
pub spec fn State.has_asked_labels(self, id: FragmentId, edges: [BrokenEdge]) -> Bool {
  every pair: Pair {
    if @tests.row(pair) is not none {
      (pair.first.fragment != id or has_label(edges, pair.first.label))
        and (pair.second.fragment != id or has_label(edges, pair.second.label))
    }
  }
}

spec fn has_label(edges: [BrokenEdge], label: Str) -> Bool {
  any edge in edges { edge.label == label }
}

fn revise(
  edit revisions: store.Table<(FragmentId, Text), Int>,
  id: FragmentId,
  before: [BrokenEdge],
  after: [BrokenEdge],
) {
  for done, broken in before {
    invariant every key: (FragmentId, Text) {
      is_done = key.0 == id and any it in before[..done] { it.label == key.1 }
      if is_done and is_shifted_or_removed(key.1, before, after) {
        (revisions.row(key) else 0) > ((old revisions).row(key) else 0)
      } else {
        revisions.row(key) == (old revisions).row(key)
      }
    }

    if is_shifted_or_removed(broken.label, before, after) {
      key = (id, Text(broken.label))
      revisions.put(key, (revisions.get(key) else 0) + 1)
    }
  }
}
