// Where each piece is, and how it got there. These tables are private to this module, and other
// code only reads them with a cataloger's `Staff`.
part of state

// The user id of the cataloger whose bench a piece is on, or none for the store.
pub type Holder = Text?

pub data Move { from: Holder, to: Holder, cataloger_id: Text, at: Moment }

// Where a piece is now, which is what its moves add up to. `left_at` is when its latest trip began.
pub data Place {
  holder: Holder = none,
  move_count: Int = 0,
  trips: Int = 0,
  left_at: Moment? = none,
}

fn Place.after(self, move: Move) -> Place {
  is_trip = @holder is none
  Place {
    holder: move.to,
    move_count: @move_count + 1,
    trips: if is_trip { @trips + 1 } else { @trips },
    left_at: if is_trip { some(move.at) } else { @left_at },
  }
}

pub data PlaceIndexes { holder: store.Index<Text> }

pub PlaceIndexes is store.Indexes<FragmentId, Place> {
  fn add_keys(edit self, _id: FragmentId, place: Place) {
    if place.holder is some(holder) { @holder.add(holder) }
  }
}

// A piece's place is read by `place` in claims, by `read_place` in this module, and by `place_of`
// elsewhere. Only claims can call this one, so it gives nothing away.
pub spec fn State.place(self, id: FragmentId) -> Place { @places.row(id) else Place {} }

fn State.read_place(self, id: FragmentId) -> Place {
  // The rules and the code both call this, so only this claim would notice a mistake in it.
  claim result == @place(id)

  @places.get(id) else Place {}
}

pub fn State.place_of(self, _: Staff, id: FragmentId) -> Place { @read_place(id) }

fn State.are_together(self, pair: Pair) -> Bool {
  // The rules and the code both call this, so only this claim would notice a mistake in it.
  claim result == @has_in_one_place(pair)

  @read_place(pair.first.fragment).holder == @read_place(pair.second.fragment).holder
}

pub spec fn State.has_in_one_place(self, pair: Pair) -> Bool {
  @place(pair.first.fragment).holder == @place(pair.second.fragment).holder
}

// Gives the newest first.
pub fn State.moves_of(self, _: Staff, id: FragmentId) -> List<Move> {
  @moves.all().under(id).reversed().values()
}

// The pieces on this person's bench, in the order that they were cataloged.
pub fn State.pieces_with(self, _: Staff, holder: Str) -> List<FragmentId> {
  claim every id: FragmentId { result.has(id) == (@place(id).holder == holder) }

  @places.all_with_key(it => it.holder, holder).keys()
}

// Everyone whose bench has a piece.
pub fn State.holders(self, _: Staff) -> List<Text> {
  Set.of(@places.all_by(it => it.holder).values().filter_map(it => it.holder)).keys()
}

pub fn State.say_where(self, _: Staff, id: FragmentId) -> Text { @place_in_words(id) }

// For a refusal, such as "IM 5 is with Zainab".
fn State.place_in_words(self, id: FragmentId) -> Text {
  number = @fragments.get(id)?.details.number else panic("a fragment is never removed")
  holder = @read_place(id).holder else return "{number} is in the store"
  "{number} is with {in_plain_text(account.name_of(self, holder))}"
}

pub spec fn State.differs_only_in_places(self, before: State) -> Bool {
  identical(self, State { ..before, places: @places, moves: @moves })
}

// Brings these pieces to one place. Any that's there already stays, with no move recorded.
pub fn State.move(edit self, tx: saved_state.Tx, ids: [FragmentId], to: Holder) {
  claim @has_moved_just(old self, ids, to, tx.user_id, tx.now)

  for done, id in ids {
    invariant @has_moved_just(old self, ids[..done], to, tx.user_id, tx.now)

    was = @read_place(id)
    if was.holder == to { continue }
    move = Move { from: was.holder, to, cataloger_id: tx.user_id, at: tx.now }
    @moves.insert((id, was.move_count), move)
    @places.put(id, was.after(move))
  }
}

// Each of these that was elsewhere has one more move, and nothing else has changed.
spec fn State.has_moved_just(
  self,
  before: State,
  ids: [FragmentId],
  to: Holder,
  cataloger_id: Str,
  at: Moment,
) -> Bool {
  @differs_only_in_places(before) and every id: FragmentId {
    (was, now) = (before.place(id), @place(id))
    is_moved = ids.has(id) and was.holder != to
    is_trip = was.holder is none
    (if is_moved {
      now.holder == to
        and now.move_count == was.move_count + 1
        and now.trips == was.trips + (if is_trip { 1 } else { 0 })
        and now.left_at == (if is_trip { some(at) } else { was.left_at })
    } else {
      @places.row(id) == before.places.row(id)
    })
      and every number: Int {
        if is_moved and number == was.move_count {
          before.moves.row((id, number)) is none
            and @moves.row((id, number)) == Move { from: was.holder, to, cataloger_id, at }
        } else {
          @moves.row((id, number)) == before.moves.row((id, number))
        }
      }
  }
}
