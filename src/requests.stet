// Who has asked for which test. Even the keys of this table are secret, so it's private to this
// module, and other code gets only a user's own requests, unless it has a cataloger's `Staff`.
part of state

// Anyone can join, and the desk can't remove a request. So without a limit, one scholar could ask
// for every pair, which would bury the desk and take all the credit.
pub const max_untried = 500

// One person's request for a test. It keeps `at` if its edges are changed, so a line's dates
// needn't be in order.
pub data Ask { asker_id: Text, reason: Remarks, at: Moment }

// Everyone who has asked for one pair, in the order that they asked for it or changed to it.
pub data Test { asks: List<Ask> } where not asks.is_empty()

pub data TestIndexes { asker: store.Index<Text>, edge: store.Index<Edge> }

pub TestIndexes is store.Indexes<Pair, Test> {
  fn add_keys(edit self, pair: Pair, test: Test) {
    // A proof can't see which keys a loop adds.
    claim every edge: Edge { @edge.has(edge) == (old @edge.has(edge) or pair.has(edge)) }
    claim every id: Text {
      @asker.has(id) == (old @asker.has(id) or any ask in test.asks { ask.asker_id == id })
    }

    @edge.add(pair.first)
    @edge.add(pair.second)
    for ask in test.asks { @asker.add(ask.asker_id) }
  }
}

// Who has asked for a test, in turn. Only claims can call this, so it gives nothing away.
pub spec fn State.line(self, pair: Pair) -> [Ask] {
  if @tests.row(pair) is some(test) { test.asks } else { [] }
}

pub spec fn State.has_asked(self, user_id: Str, pair: Pair) -> Bool {
  any ask in @line(pair) { ask.asker_id == user_id }
}

pub fn State.own_ask(self, user: User, pair: Pair) -> Ask? {
  claim result == @line(pair).first_where(ask => ask.asker_id == user.id)

  asks_of(@tests.get(pair)).first_where(ask => ask.asker_id == user.id)
}

pub fn State.own_pairs(self, user: User) -> List<Pair> {
  claim every pair: Pair { result.has(pair) == @has_asked(user.id, pair) }

  // The order can't depend on anyone else's requests either.
  claim result.strictly_sorted((one, other) => one < other)

  @tests.all_with_key(it => it.asker, user.id).keys().sorted()
}

pub fn State.asks(self, _: Staff, pair: Pair) -> List<Ask> { asks_of(@tests.get(pair)) }

// A test waits from its oldest request, which after a change of edges may not be the first in line.
pub fn State.asked_at(self, _: Staff, asked: Pair) -> Moment {
  asks_of(@tests.get(asked)).map(ask => ask.at).min() else panic("somebody has asked for it")
}

pub fn State.all_pairs(self, _: Staff) -> List<Pair> { @tests.all().keys() }

// Somebody has asked for it, it has no result, and no join has either of its edges.
pub spec fn State.is_waiting(self, pair: Pair) -> Bool {
  not @line(pair).is_empty() and @findings.row(pair) is none and every join: Pair {
    if @is_joined(join) { not join.has(pair.first) and not join.has(pair.second) }
  }
}

pub fn State.waiting(self, _: Staff) -> List<Pair> {
  claim every pair: Pair { result.has(pair) == @is_waiting(pair) }

  @tests.all().keys().filter(pair => @status(pair) is :waiting)
}

pub fn State.pairs_naming(self, _: Staff, edge: Edge) -> List<Pair> {
  claim every pair: Pair {
    result.has(pair) == (not @line(pair).is_empty() and pair.has(edge))
  }

  @tests.all_with_key(it => it.edge, edge).keys()
}

pub fn State.is_asked_about(self, _: Staff, edge: Edge) -> Bool { @is_named(edge) }

fn State.is_named(self, edge: Edge) -> Bool {
  // The rules and the code both call this, so only this claim would notice a mistake in it.
  claim result == any pair: Pair { @tests.row(pair) is not none and pair.has(edge) }

  @tests.count_by(it => it.edge, edge) > 0
}

pub fn State.has_caller_in_line(self, tx: saved_state.Tx, pair: Pair) -> Bool {
  asks_of(@tests.get(pair)).any(ask => ask.asker_id == tx.user_id)
}

// Puts the caller last in line for this test, unless they're in it already.
pub fn State.add_ask(edit self, tx: saved_state.Tx, pair: Pair, reason: Remarks) {
  var asks = asks_of(@tests.get(pair))
  if asks.any(ask => ask.asker_id == tx.user_id) { return }
  asks.push(Ask { asker_id: tx.user_id, reason, at: tx.now })
  @tests.put(pair, Test { asks })
}

pub fn State.remove_ask(edit self, tx: saved_state.Tx, pair: Pair) {
  asks = asks_of(@tests.get(pair)).filter(ask => ask.asker_id != tx.user_id)
  if asks.is_empty() { @tests.remove(pair) } else { @tests.put(pair, Test { asks }) }
}

// Takes the caller's request out of one line, and puts it last in another that they aren't in. To
// put it in by its date would let an old guess be changed to take someone else's credit.
pub fn State.change_ask(edit self, tx: saved_state.Tx, from: Pair, to: Pair) {
  ask = asks_of(@tests.get(from)).first_where(it => it.asker_id == tx.user_id)
    else panic("the caller is in that line")
  @remove_ask(tx, from)
  @tests.put(to, Test { asks: asks_of(@tests.get(to)) + [ask] })
}

pub spec fn State.differs_only_in_requests(self, before: State) -> Bool {
  identical(self, State { ..before, tests: @tests })
}

fn State.first_asker(self, pair: Pair) -> Text? { asks_of(@tests.get(pair)).first()?.asker_id }

fn asks_of(test: Test?) -> List<Ask> {
  // The rules and the code both call this, so only this claim would notice a mistake in it.
  claim if test is some(found) { result == found.asks } else { result.is_empty() }

  test?.asks else []
}
