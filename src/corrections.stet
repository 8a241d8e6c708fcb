// Which edges corrections have moved, so that a result can be checked against its card.
part of state

// Goes up whenever a correction displaces this edge, so it tells even if that has been put back.
pub fn State.edge_revision(self, edge: Edge) -> Int {
  @edge_revisions.get((edge.fragment, edge.label)) else 0
}

// Removing a label isn't a move, but it counts here, since it could then be added on another side.
fn is_displaced(label: Str, before: [BrokenEdge], after: [BrokenEdge]) -> Bool {
  has_moved(label, before, after) or not after.any(it => it.label == label)
}

pub fn State.correct(edit self, id: FragmentId, corrected: Fragment) {
  // A new revision stops a colleague's result, so an edge gets one just when it's moved or removed.
  claim (old @fragments).row(id) is some(was) and every edge: Edge {
    is_removed = has_label(was.edges, edge.label) and not has_label(corrected.edges, edge.label)
    (@edge_revision(edge) != old @edge_revision(edge))
      == (edge.fragment == id and (is_removed or has_moved(edge.label, was.edges, corrected.edges)))
  }

  claim if old @is_valid() and old @has_asked_labels(id, corrected.edges) { @is_valid() }

  edges = @fragments.get(id)?.edges else panic("only a fragment in the catalog is corrected")
  revise(edit @edge_revisions, id, edges, corrected.edges)
  @fragments.put(id, corrected)
}

// Whether these edges have each of this fragment's labels that a request names.
pub spec fn State.has_asked_labels(self, id: FragmentId, edges: [BrokenEdge]) -> Bool {
  every pair: Pair {
    if @tests.row(pair) is not none {
      (pair.first.fragment != id or has_label(edges, pair.first.label))
        and (pair.second.fragment != id or has_label(edges, pair.second.label))
    }
  }
}

spec fn has_label(edges: [BrokenEdge], label: Str) -> Bool {
  any edge in edges { edge.label == label }
}

fn revise(
  edit revisions: store.Table<(FragmentId, Text), Int>,
  id: FragmentId,
  before: [BrokenEdge],
  after: [BrokenEdge],
) {
  for done, broken in before {
    invariant every key: (FragmentId, Text) {
      is_done = key.0 == id and any it in before[..done] { it.label == key.1 }
      if is_done and is_displaced(key.1, before, after) {
        (revisions.row(key) else 0) > ((old revisions).row(key) else 0)
      } else {
        revisions.row(key) == (old revisions).row(key)
      }
    }

    if is_displaced(broken.label, before, after) {
      key = (id, Text(broken.label))
      revisions.put(key, (revisions.get(key) else 0) + 1)
    }
  }
}
