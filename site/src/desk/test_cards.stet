// The cards of a tray's or a bench's tests. One with an unsaved note stays where it was, even once
// its test has left the list, and `why_gone` then says so.
import /share/pairs { Pair }
import /src/cards { Listed }
import ./addresses
import ./test_card { TestCard }

pub view TestCards<K: Ordered + Copy + Owned>(tests: [Listed<K>], why_gone: Str) {
  var with_notes = Map<Pair, Listed<K>>()
  live pairs = Set.of(tests.map(it => it.card.test.pair))
  live left = @with_notes.values().filter(it => not @pairs.has(it.card.test.pair))
  live shown = (tests + @left).sorted_by(it => it.sort_key)

  fn set_unsaved(listed: Listed<K>, is_unsaved: Bool) {
    pair = listed.card.test.pair
    if is_unsaved == @with_notes.has(pair) { return }  // Each card reports as it appears.
    if is_unsaved { @with_notes[pair] = listed } else { _ = @with_notes.swap_remove(pair) }
  }

  for listed in @shown key listed.card.test.pair {
    <TestCard
      card={listed.card}
      why_gone={if @pairs.has(listed.card.test.pair) { none } else { why_gone }}
      on.unsaved={set_unsaved(listed, value)}
    >
      <a class="screen-only" href={addresses.of_test(listed.card.test_code)}>"See them together"</a>
    </TestCard>
  }
}
