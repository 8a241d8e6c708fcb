// The results that stand, which everyone may see, and the desk's log of how they came about.
part of state

// Only a join names its first asker, so that nobody's wrong guess is published.
pub data Finding { verdict: Verdict, at: Moment, credited_id: Text? }
  where (verdict is :join) == (credited_id is not none)

pub data FindingIndexes {
  joined: store.Index<Edge>,
  join_time: store.Index<Moment>,
  fragment: store.Index<FragmentId>,
}

pub FindingIndexes is store.Indexes<Pair, Finding> {
  fn add_keys(edit self, pair: Pair, finding: Finding) {
    @fragment.add(pair.first.fragment)
    @fragment.add(pair.second.fragment)
    if finding.verdict is :join {
      @joined.add(pair.first)
      @joined.add(pair.second)
      @join_time.add(finding.at)
    }
  }
}

pub data LogEntry {
  pair: Pair,
  kind: LogKind,
  cataloger_id: Text,
  at: Moment,
  note: Private<Remarks>,
}

pub LogEntry is store.Row {
  version = 2

  fn upgrade(take old: LogEntryV1) -> LogEntry {
    kind: LogKind = if old.verdict is some(verdict) { :recorded(verdict) } else { :undone }
    LogEntry { pair: old.pair, kind, cataloger_id: old.cataloger_id, at: old.at, note: old.note }
  }
}

// An entry as earlier releases saved it. `verdict` is none if a result was undone.
data LogEntryV1 {
  pair: Pair,
  verdict: Verdict?,
  cataloger_id: Text,
  at: Moment,
  note: Private<Remarks>,
}

pub LogEntryV1 is store.Row

pub data LogIndexes {
  pair: store.Index<Pair>,
  decision: store.Index<Pair>,
  fragment: store.Index<FragmentId>,
}

pub LogIndexes is store.Indexes<Text, LogEntry> {
  fn add_keys(edit self, _id: Text, entry: LogEntry) {
    @pair.add(entry.pair)
    if entry.kind is not :noted { @decision.add(entry.pair) }
    @fragment.add(entry.pair.first.fragment)
    @fragment.add(entry.pair.second.fragment)
  }
}

pub spec fn State.is_joined(self, pair: Pair) -> Bool { @findings.row(pair)?.verdict == :join }

pub fn State.is_taken(self, edge: Edge) -> Bool {
  // The rule that an edge joins only one other counts by this index, so it has to miss no join.
  claim result == any pair: Pair { @is_joined(pair) and pair.has(edge) }

  @findings.count_by(it => it.joined, edge) > 0
}

pub fn State.join_at(self, edge: Edge) -> Pair? {
  // It finds a join that stands and has this edge, and only finds none if there isn't one.
  claim if result is some(pair) { @is_joined(pair) and pair.has(edge) }
  claim every pair: Pair {
    if @is_joined(pair) and pair.has(edge) { result is not none }
  }

  // In the data that a server can have, that's the only such join.
  claim every pair: Pair {
    if @is_valid() and @is_joined(pair) and pair.has(edge) { result == pair }
  }

  @findings.all_with_key(it => it.joined, edge).keys().first()
}

pub fn State.status(self, pair: Pair) -> Status {
  // Other claims take a status on trust, so these say what each one tells a scholar.
  spec verdict = @findings.row(pair)?.verdict
  spec is_in_the_way = any join: Pair {
    @is_joined(join) and (join.has(pair.first) or join.has(pair.second))
  }

  claim (result is :joined) == (verdict == :join)
  claim (result is :mismatch) == (verdict == :mismatch)
  claim (result is :uncertain) == (verdict == :uncertain and not is_in_the_way)
  claim (result is :waiting) == (verdict is none and not is_in_the_way)

  status_of(@findings.get(pair)?.verdict, @is_taken(pair.first) or @is_taken(pair.second))
}

// Goes up with each result and each undoing, so it tells one join from a later one of the same
// pair. A note leaves it alone, or it would stop a colleague's result.
pub fn State.revision(self, pair: Pair) -> Int { @log.count_by(it => it.decision, pair) }

pub fn State.record(
  edit self,
  edit tx: saved_state.Tx,
  pair: Pair,
  verdict: Verdict,
  note: Remarks,
) {
  // The rules would all hold if every result were refused, so this says exactly when one is saved.
  claim succeeds
    == (old @tests.has(pair)
      and old @status(pair).is_open
      and (verdict is not :join or old @has_in_one_place(pair)))
  claim if succeeds { @findings.row(pair)?.verdict == verdict }
  claim @findings.differs_only_at(old @findings, pair) and identical(@tests, old @tests)
  claim if succeeds { @has_logged(old self, pair, :recorded(verdict), note) }

  // Whatever a status means, nothing is recorded for an edge that's part of another join.
  claim every other: Pair {
    if succeeds and other != pair and @findings.row(other)?.verdict == :join {
      not other.has(pair.first) and not other.has(pair.second)
    }
  }

  first_asker = @first_asker(pair) else fail calls.not_found("That request has been withdrawn.")
  match @status(pair) {
    :waiting | :uncertain => {}
    :ruled_out => fail calls.invalid("One of these edges has joined another, so this is ruled out.")
    :joined | :mismatch => fail calls.invalid("This test already has a result. Undo that first.")
  }

  if verdict is :join and not @are_together(pair) {
    (one, other) = (@place_in_words(pair.first.fragment), @place_in_words(pair.second.fragment))
    fail calls.invalid("A join needs both fragments in one place, but {one} and {other}.")
  }

  credited_id = if verdict is :join { some(first_asker) } else { none }
  @findings.put(pair, Finding { verdict, at: tx.now, credited_id })
  @write_log(edit tx, pair, :recorded(verdict), note)
}

pub fn State.undo(edit self, edit tx: saved_state.Tx, pair: Pair, reason: Remarks) {
  claim succeeds == old @findings.has(pair)
  claim not @findings.has(pair) and @findings.differs_only_at(old @findings, pair)
  claim identical(@tests, old @tests)
  claim if succeeds { @has_logged(old self, pair, :undone, reason) }

  if not @findings.has(pair) { fail calls.invalid("This test has no result to undo.") }
  @findings.remove(pair)
  @write_log(edit tx, pair, :undone, reason)
}

pub fn State.add_note(edit self, edit tx: saved_state.Tx, pair: Pair, note: Remarks) {
  claim @has_logged(old self, pair, :noted, note)

  @write_log(edit tx, pair, :noted, note)
}

pub spec fn State.has_logged(
  self,
  before: State,
  pair: Pair,
  kind: LogKind,
  note: Remarks,
) -> Bool {
  any id: Text {
    before.log.row(id) is none
      and @log.row(id) is some(entry)
      and entry.pair == pair
      and entry.kind == kind
      and entry.note == Private(desk, note)
  }
}

fn State.write_log(edit self, edit tx: saved_state.Tx, pair: Pair, kind: LogKind, note: Remarks) {
  entry = LogEntry { pair, kind, cataloger_id: tx.user_id, at: tx.now, note: Private(desk, note) }

  @log.insert(tx.new_id(), entry)
}
