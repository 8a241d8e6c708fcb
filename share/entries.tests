import /src/helpers/spellings { Spelling }

test "labels are read as they look, whatever spaces and marks are typed" (spelling: Spelling) {
  typed = "{spelling.mark()}a{spelling.space()}b{spelling.mark()}2,{spelling.mark()} e\u{301}"
  edges = Labels { left: typed }.edges()
  expect edges.map(edge => Text(edge.label)) == ["A", "B2", "É"]
  expect Labels.of(edges).edges() == edges
}

test "a label that's already saved isn't changed by saving it again" {
  saved = [BrokenEdge { label: "A\u{200f}", side: :top }, BrokenEdge { label: "A", side: :left }]
  expect Labels.of(saved).edges(saved: saved) == saved
}
