// The cards of a tray's or a bench's tests. One with an unsaved note stays, even once its test has
// left the list.
import /share/pairs { Pair }
import /src/cards { Card }
import ./log_list { address_of }
import ./test_card { TestCard }

pub table Worksheet | why_gone: Str {
  tray              | "This test has left the tray"
  bench             | "This test is no longer ready to try here"
}

pub view TestCards(cards: [Card], sheet: Worksheet) {
  var with_notes = Map<Pair, Card>()
  live listed = Set.of(cards.map(it => it.test.pair))
  live left = @with_notes.values().filter(it => not @listed.has(it.test.pair))
  live shown = in_order(cards + @left, sheet)

  fn set_unsaved(card: Card, is_unsaved: Bool) {
    pair = card.test.pair
    if is_unsaved == @with_notes.has(pair) { return }  // Each card reports as it appears.
    if is_unsaved { @with_notes[pair] = card } else { _ = @with_notes.swap_remove(pair) }
  }

  for card in @shown key card.test.pair {
    <TestCard
      card={card}
      why_gone={if @listed.has(card.test.pair) { none } else { sheet.why_gone }}
      on.unsaved={set_unsaved(card, value)}
    >
      <a class="screen-only" href={address_of(card.test_code)}>"See them together"</a>
    </TestCard>
  }
}

// This is the server's order, so a card that has left stays where it was.
fn in_order(cards: [Card], sheet: Worksheet) -> List<Card> {
  match sheet {
    :tray => cards.sorted_by(it => (it.test.first.edge, asked_at(it)))
    :bench => cards.sorted_by(it => (asked_at(it), it.test.pair))
  }
}

fn asked_at(card: Card) -> Moment {
  card.askers.map(asker => asker.at).min() else panic("a listed test has a request")
}
