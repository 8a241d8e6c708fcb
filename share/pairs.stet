// What a test is about: two broken edges, on different fragments.
import json { Json }
import ./fragments { FragmentId, Label }

pub data Edge { fragment: FragmentId, label: Label }

pub Edge is Ordered

// There's only one way to write a pair, so asking in the other order can't make a second test.
pub data Pair { first: Edge, second: Edge } where first.fragment < second.fragment

pub Pair is Ordered
pub Pair is Json  // It's a table's key, and all of it is meant for the page too.

pub fn Pair.between(one: Edge, other: Edge) -> Pair? {
  claim (result is none) == (one.fragment == other.fragment)
  claim if result is some(pair) { pair.has(one) and pair.has(other) }

  if one.fragment < other.fragment { return Pair { first: one, second: other } }
  if other.fragment < one.fragment { return Pair { first: other, second: one } }
  none
}

pub proof fn order_makes_no_difference(one: Edge, other: Edge) {
  claim Pair.between(one, other) == Pair.between(other, one)
}

pub fn Pair.has(self, edge: Edge) -> Bool { @first == edge or @second == edge }

pub spec fn Pair.names(self, fragment: FragmentId) -> Bool {
  @first.fragment == fragment or @second.fragment == fragment
}

pub fn fragments_of(pair: Pair) -> List<FragmentId> { [pair.first.fragment, pair.second.fragment] }

// Returns none unless there's one edge on each of this pair's fragments.
pub fn Pair.with_edges(self, one: Edge, other: Edge) -> Pair? {
  pair = try Pair.between(one, other)
  is_same = pair.first.fragment == @first.fragment and pair.second.fragment == @second.fragment
  if is_same { pair } else { none }
}

pub fn Pair.edge_on(self, fragment: FragmentId) -> Edge {
  if @first.fragment == fragment { @first } else { @second }
}

// The edge that isn't on this fragment.
pub fn Pair.across_from(self, fragment: FragmentId) -> Edge {
  if @first.fragment == fragment { @second } else { @first }
}

// An edge as people read it.
pub data NamedEdge { edge: Edge, number: Text }

pub fn NamedEdge.title(self) -> Text { "{@number} edge {@edge.label}" }

pub data NamedPair { key pair: Pair, first: NamedEdge, second: NamedEdge }

pub fn NamedPair.title(self) -> Text { "{@first.title()} with {@second.title()}" }

// The same test, to be read the other way round.
pub fn NamedPair.swapped(self) -> NamedPair { NamedPair { ..self, first: @second, second: @first } }
