// Finds the groups that the joins make. They aren't saved, so undoing a join splits its group, or
// leaves it whole if the pieces form a ring.
import ../share/fragments { FragmentId }
import ../share/groups { Group, Piece }
import ../share/pairs { Edge, Pair }
import ./access
import ./state { State }

pub fn group_of(db: State, start: FragmentId) -> Group {
  var pieces = List<Piece>(), joins = Set<Pair>()
  var seen = Set.of([start]), to_visit: List<FragmentId> = [start]
  while to_visit.pop() is some(id) {
    fragment = access.fragment(db, id)
    pieces.push(Piece { id, number: fragment.details.number, edges: fragment.edges })
    for broken in fragment.edges {
      join = db.join_at(Edge { fragment: id, label: broken.label }) else continue
      joins.add(join)
      neighbor = join.across_from(id).fragment
      if not seen.has(neighbor) {
        seen.add(neighbor)
        to_visit.push(neighbor)
      }
    }
  }

  pieces.sort_by(piece => piece.id)
  Group { pieces, joins: joins.keys().sorted() }
}

// Returns each group that has any of these fragments, once.
pub fn groups_of(db: State, ids: [FragmentId]) -> List<Group> {
  var groups = List<Group>(), seen = Set<FragmentId>()
  for id in ids {
    if seen.has(id) { continue }
    group = group_of(db, id)
    for piece in group.pieces { seen.add(piece.id) }
    groups.push(group)
  }

  groups
}
