// Which edges corrections have moved, so that a result can be checked against its card.
part of state

// Goes up whenever a correction displaces this edge, so it tells even if that has been put back.
pub fn State.edge_revision(self, edge: Edge) -> Int {
  @edge_revisions.get((edge.fragment, edge.label)) else 0
}

// Removing a label isn't a move, but it counts here, since it could then be added on another side.
fn is_displaced(label: Str, before: [BrokenEdge], after: [BrokenEdge]) -> Bool {
  has_moved(label, before, after) or not after.any(it => it.label == label)
}

pub fn State.correct(edit self, id: FragmentId, corrected: Fragment) {
  edges = @fragments.get(id)?.edges else panic("only a fragment in the catalog is corrected")
  displaced = edges.filter(it => is_displaced(it.label, edges, corrected.edges))
  for done, broken in displaced {
    invariant identical(self, State { ..old self, edge_revisions: @edge_revisions })
    invariant every key: (FragmentId, Text) {
      if key.0 == id and (any it in displaced[..done] { it.label == key.1 }) {
        (@edge_revisions.row(key) else 0) > ((old @edge_revisions).row(key) else 0)
      } else {
        @edge_revisions.row(key) == (old @edge_revisions).row(key)
      }
    }

    revision = @edge_revision(Edge { fragment: id, label: broken.label })
    @edge_revisions.put((id, broken.label), revision + 1)
  }

  @fragments.put(id, corrected)
}
