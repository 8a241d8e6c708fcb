import random
import /share/entries { Labels }
import /share/fragments { Label }

fn piece(id: FragmentId, labels: Labels) -> Piece {
  Piece { id, number: "IM {id}", edges: labels.edges() }
}

fn join(one: FragmentId, label: Label, other: FragmentId, other_label: Label) -> Pair {
  Pair.between(Edge { fragment: one, label }, Edge { fragment: other, label: other_label })
    else never
}

fn meets(layout: [Placed], pair: Pair) -> Bool {
  (socket_of(layout, pair.first) else never).meets(socket_of(layout, pair.second) else never)
}

fn corners(layout: [Placed]) -> List<(Int, Int)> {
  layout.sorted_by(it => it.piece.id).map(it => (it.corner.x, it.corner.y))
}

test "two pieces hang side by side under a wide one, and meet each other too" {
  pieces = [
    piece(1, Labels { top: "A", right: "B" }),
    piece(2, Labels { bottom: "A B" }),
    piece(3, Labels { top: "A", left: "B" }),
  ]
  joins = [join(1, "A", 2, "A"), join(1, "B", 3, "B"), join(2, "B", 3, "A")]
  layout = arrange(pieces, joins)
  expect corners(layout) == [(0, 0), (0, -1), (1, 0)]
  expect joins.all(pair => meets(layout, pair))
}

test "a piece is turned if its edge doesn't face the other" {
  pieces = [piece(1, Labels { right: "A" }), piece(2, Labels { top: "A B" })]
  layout = arrange(pieces, [join(1, "A", 2, "A")])
  expect corners(layout) == [(0, 0), (1, -1)]
  expect (layout[1].width, layout[1].height, layout[1].turns) == (1, 2, 3)
}

test "a piece that has no room is set apart" {
  pieces = [
    piece(1, Labels { bottom: "A B" }),
    piece(2, Labels { top: "A B" }),
    piece(3, Labels { top: "A" }),
  ]
  joins = [join(1, "A", 2, "A"), join(1, "B", 3, "A")]
  layout = arrange(pieces, joins)
  expect corners(layout) == [(0, 0), (0, 1), (1, 2)] and not meets(layout, joins[1])
}

test "whatever joins what, each piece is drawn once and none covers another" (seed: u16) {
  var rng = random.new(seed)
  labels: List<Label> = ["A", "B", "C", "D", "E", "F"]
  pieces = List.filled_by(12, id => piece(id, Labels { top: "A B", right: "C", left: "D E F" }))
  var joins = List<Pair>()
  for id in 1..12 {
    joins.push(join(id, labels[rng.below(6)], rng.below(id), labels[rng.below(6)]))
  }

  rng.shuffle(edit joins)

  layout = arrange(pieces, joins)
  expect layout.map(it => it.piece.id).sorted() == pieces.map(it => it.id)
  var covered = Set<(Int, Int)>()
  for placed in layout {
    for n in 0..6 {
      covered.add((placed.corner.x + n % placed.width, placed.corner.y + n / placed.width))
    }
  }

  expect covered.size == 12 * 6
}
