// Where a piece is, as catalogers see it, and what they send to move it.
import ./fragments { FragmentId }
import ./pairs { Pair }

// Whose bench it is. `is_me` is true for the cataloger who is looking.
pub data Owner { key id: Text, name: Text, is_me: Bool }

// A place as people read it. A piece that has no `bench` is in the store. `left_at` is when its
// latest trip began.
pub data NamedPlace { bench: Owner?, move_count: Int, trips: Int, left_at: Moment? }

// A piece as a screen showed it. The count of moves stands for its place, and also tells if it has
// been away and come back.
pub data SeenPiece { id: FragmentId, move_count: Int }

// What a move is for. Any of a group's fragments names that group, or its tray.
pub type Errand = tray(FragmentId) | test(Pair) | group(FragmentId)
