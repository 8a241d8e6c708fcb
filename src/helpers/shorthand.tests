// A test is written as "12A-3C", which is edge A of fragment 12 with edge C of fragment 3.
import ../../share/fragments { Label }
import ../../share/pairs { Edge, Pair }

pub fn edges_of(test: Str) -> (Edge, Edge) {
  [one, other] = test.split('-').list() else panic("not two edges")
  (edge_of(one), edge_of(other))
}

fn edge_of(written: Str) -> Edge {
  split = written.size - 1
  Edge {
    fragment: written[..split].to_int() else panic("no id"),
    label: Label.of(written[split..]) else panic("no label"),
  }
}

pub fn pair_of(test: Str) -> Pair {
  (one, other) = edges_of(test)
  Pair.between(one, other) else panic("one fragment")
}

// These are for the desks whose museum numbers are IM 1, IM 2 and so on.
pub fn edge_title(edge: Edge) -> Text { "IM {edge.fragment} edge {edge.label}" }

pub fn title_of(test: Str) -> Text {
  (one, other) = edges_of(test)
  "{edge_title(one)} with {edge_title(other)}"
}

// The title "IM 1 edge C with IM 4 edge A" is "1C-4A".
pub fn short(title: Str) -> Text {
  title.replace("IM ", "").replace(" edge ", "").replace(" with ", "-")
}
