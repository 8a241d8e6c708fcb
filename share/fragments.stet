// What the catalog says about a fragment. A form shows the message that follows each `where`.

pub type FragmentId = Int

pub type MuseumNumber = Text
  where not it.is_blank() and it.char_count() <= 30, "Enter a museum number of up to 30 characters."

// Where a fragment was dug up, and where in the store it belongs.
pub type Findspot = Text where it.char_count() <= 80, "Keep this to 80 characters."
pub type Shelf = Text where it.char_count() <= 80, "Keep this to 80 characters."

pub type Remarks = Text where it.char_count() <= 2_000, "Keep this to 2,000 characters."

pub table Period | title: Str {
  unknown        | "Undated"
  uruk           | "Late Uruk"
  early_dynastic | "Early Dynastic"
  akkadian       | "Old Akkadian"
  ur_iii         | "Ur III"
  old_babylonian | "Old Babylonian"
  kassite        | "Kassite"
  assyrian       | "Old or Middle Assyrian"
  neo_assyrian   | "Neo-Assyrian"
  neo_babylonian | "Neo-Babylonian"
  late           | "Achaemenid or later"
}

pub table Genre  | title: Str {
  unknown        | "Unidentified"
  administrative | "Administrative"
  legal          | "Legal"
  letter         | "Letter"
  lexical        | "Lexical"
  literary       | "Literary"
  omens          | "Omens or ritual"
  royal          | "Royal inscription"
  scientific     | "Mathematical or scientific"
}

pub data Details {
  number: MuseumNumber,
  period: Period = :unknown,
  genre: Genre = :unknown,
  findspot: Findspot = "",
  description: Remarks = "",
  is_fragile: Bool = false,
}

// As seen with the writing upright. The order is clockwise.
pub type Side = top | right | bottom | left

pub fn Side.turned(self, quarters: Size) -> Side { Side.all[(Int(self) + quarters) % 4] }

pub type Label = Text where 1 <= it.char_count() <= 3

pub data BrokenEdge { key label: Label, side: Side }

pub const max_edges = 24

// The edges of one side are in reading order, from the left or from the top.
pub type BrokenEdges = List<BrokenEdge> where it.size <= max_edges

// An edge moves if it goes to another side, or changes order with one that's on its side both
// before and after. Being added or removed isn't a move.
pub fn has_moved(label: Str, before: [BrokenEdge], after: [BrokenEdge]) -> Bool {
  // The rules and the code both call this, so only this claim would notice a mistake in it.
  claim if has_each_label_once(before) and has_each_label_once(after) {
    result == any from, was in before {
      any to, now in after {
        was.label == label
          and now.label == label
          and (was.side != now.side or any i, other in before {
            other.side == was.side
              and any j, same in after { same == other and (i < from) != (j < to) }
          })
      }
    }
  }

  from = before.find_where(edge => edge.label == label) else return false
  to = after.find_where(edge => edge.label == label) else return false
  side = before[from].side
  after[to].side != side
    or before[..from].any(edge => edge.side == side and after[to..].has(edge))
    or before[from..].any(edge => edge.side == side and after[..to].has(edge))
}

spec fn has_each_label_once(edges: [BrokenEdge]) -> Bool {
  every i, one in edges {
    every j, other in edges { i == j or one.label != other.label }
  }
}
