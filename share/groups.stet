// A group of joined fragments, with what it takes to draw it. A fragment with no joins is a group
// of one.
import ./fragments { BrokenEdge, FragmentId }
import ./pairs { Edge, Pair }

pub data Piece { key id: FragmentId, number: Text, edges: List<BrokenEdge> }

// The pieces are in the order that they were cataloged.
pub data Group { pieces: List<Piece>, joins: List<Pair> } where not pieces.is_empty()

// A group goes by its first fragment.
pub fn Group.id(self) -> FragmentId { @pieces[0].id }

pub fn Group.has(self, id: FragmentId) -> Bool {
  // The claims about groups and trays call this, and so does the code that they judge.
  claim result == any piece in @pieces { piece.id == id }

  @pieces.any(piece => piece.id == id)
}

pub fn Group.has_free(self, edge: Edge) -> Bool {
  piece = @pieces.first_where(it => it.id == edge.fragment) else return false
  piece.edges.any(it => it.label == edge.label) and not @joins.any(join => join.has(edge))
}

pub fn Group.free_edge_count(self) -> Int {
  @pieces.sum(piece => piece.edges.size) - 2 * @joins.size
}

pub fn Group.title(self) -> Text { title_of(@pieces.map(piece => copy piece.number)) }

// Assyriologists write a join with a plus sign.
pub fn title_of(numbers: [Text]) -> Text {
  if numbers.size <= 3 { return numbers.join(" + ") }
  "{numbers[..2].join(" + ")} + {numbers.size - 2} more"
}
