// A slow, plain model of statuses and groups, written from SPEC.md. It shares no code with the
// server, so that one slip can't change both.
import ../../share/fragments { FragmentId }
import ../../share/pairs { Pair }
import ../../share/results { Status, Verdict }
import ./shorthand { pair_of }

pub data ModelTest { name: Text, askers: List<Int> = [], verdict: Verdict? = none }

pub fn ModelTest.pair(self) -> Pair { pair_of(@name) }

pub fn ModelTest.edges(self) -> List<Text> { @name.split('-').list().map(edge => Text(edge)) }

pub fn ends_of(pair: Pair) -> List<FragmentId> { [pair.first.fragment, pair.second.fragment] }

pub fn model_status(tests: [ModelTest], test: ModelTest) -> Status {
  if test.verdict == :join { return :joined }
  if test.verdict == :mismatch { return :mismatch }
  taken = tests.filter(it => it.verdict == :join).flat_map(it => it.edges())
  if test.edges().any(edge => taken.has(edge)) { return :ruled_out }
  if test.verdict == :uncertain { :uncertain } else { :waiting }
}

pub fn model_group(tests: [ModelTest], start: FragmentId) -> List<FragmentId> {
  var group: List<FragmentId> = [start]
  for _ in tests {
    for test in tests {
      ends = ends_of(test.pair())
      if test.verdict == :join and ends.any(id => group.has(id)) { group.extend(ends) }
    }
  }

  Set.of(group).keys().sorted()
}

pub fn model_waiting(tests: [ModelTest]) -> List<Pair> {
  waiting = tests.filter(it => not it.askers.is_empty() and model_status(tests, it) is :waiting)
  waiting.map(it => it.pair()).sorted()
}

// The tests that are of the same two fragments as this one, which is among them.
pub fn siblings(tests: [ModelTest], at: Int) -> List<Int> {
  ends = ends_of(tests[at].pair())
  List.filled_by(tests.size, i => Int(i)).filter(i => ends_of(tests[i].pair()) == ends)
}
