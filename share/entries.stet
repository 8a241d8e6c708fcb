// A fragment as a cataloger types it. The page reads the labels too, to draw it as they type.
import unicode
import ./fragments { BrokenEdge, BrokenEdges, Details, Label, Shelf, Side, max_edges }
import ./typing

pub data Entry { details: Details, shelf: Shelf = "", labels: Labels }

// The labels of each side's broken edges, with commas or spaces between them.
pub data Labels { top: Text = "", right: Text = "", bottom: Text = "", left: Text = "" }

pub data BadLabels { message: Text }

// `saved` are the edges that the fragment has already.
pub fn Labels.edges(self, saved: [BrokenEdge] = []) -> BrokenEdges {
  var edges = List<BrokenEdge>()
  for side in Side.all {
    for word in labels_in(@on(side), saved) {
      label = Label.of(word)
        else fail BadLabels { message: "The label {word} is too long. Use up to three characters." }
      if edges.size == max_edges {
        fail BadLabels { message: "Label at most {max_edges} edges." }
      }

      if edges.any(edge => edge.label == label) {
        fail BadLabels { message: "Two edges have the label {label}." }
      }

      edges.push(BrokenEdge { label, side })
    }
  }

  if edges.is_empty() {
    fail BadLabels { message: "Label at least one broken edge." }
  }

  edges
}

// A saved label is left just as it is, however odd, since a request may name it.
fn labels_in(typed: Str, saved: [BrokenEdge]) -> List<Text> {
  var labels = List<Text>()
  for word in unicode.upper(typed).replace(",", " ").replace("،", " ").words() {
    if saved.any(edge => edge.label == word) {
      labels.push(word)
    } else {
      labels.append(typing.visible_words(word).map(part => unicode.nfc(part)))
    }
  }

  labels
}

pub fn Labels.of(edges: [BrokenEdge]) -> Labels {
  Labels {
    top: labels_on(edges, :top),
    right: labels_on(edges, :right),
    bottom: labels_on(edges, :bottom),
    left: labels_on(edges, :left),
  }
}

fn labels_on(edges: [BrokenEdge], side: Side) -> Text {
  edges.filter(edge => edge.side == side).map(edge => Text(edge.label)).join(", ")
}

table Labels.on(self, side: Side) -> Str {
  _ | :top    => @top
  _ | :right  => @right
  _ | :bottom => @bottom
  _ | :left   => @left
}

expect Labels { top: "a", bottom: "c1,  c2" }.edges().map(edge => (edge.label, edge.side))
  == [("A", :top), ("C1", :bottom), ("C2", :bottom)]

expect Labels { top: "a", left: "A" }.edges() fails BadLabels {
  message: "Two edges have the label A.",
}

expect Labels { top: "upper" }.edges() fails BadLabels { .. }
expect Labels { top: " , " }.edges() fails BadLabels { message: "Label at least one broken edge." }
expect Labels { top: List.filled_by(25, n => "{n}").join(" ") }.edges() fails BadLabels { .. }
expect Labels.of(Labels { left: "b a", top: "c" }.edges()) == Labels { top: "C", left: "B, A" }
