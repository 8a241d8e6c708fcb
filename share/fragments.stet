// What the catalog says about a fragment. A form shows the message that follows each `where`.

pub type FragmentId = Int

pub type MuseumNumber = Text
  where not it.is_blank() and it.char_count() <= 30, "Enter a museum number of up to 30 characters."

// Where a fragment was dug up, and where in the store it belongs.
pub type Findspot = Text where it.char_count() <= 80, "Keep this to 80 characters."
pub type Shelf = Text where it.char_count() <= 80, "Keep this to 80 characters."

pub type Remarks = Text where it.char_count() <= 2_000, "Keep this to 2,000 characters."

pub table Period | title: Str {
  unknown        | "Undated"
  uruk           | "Late Uruk"
  early_dynastic | "Early Dynastic"
  akkadian       | "Old Akkadian"
  ur_iii         | "Ur III"
  old_babylonian | "Old Babylonian"
  kassite        | "Kassite"
  assyrian       | "Old or Middle Assyrian"
  neo_assyrian   | "Neo-Assyrian"
  neo_babylonian | "Neo-Babylonian"
  late           | "Achaemenid or later"
}

pub table Genre  | title: Str {
  unknown        | "Unidentified"
  administrative | "Administrative"
  legal          | "Legal"
  letter         | "Letter"
  lexical        | "Lexical"
  literary       | "Literary"
  omens          | "Omens or ritual"
  royal          | "Royal inscription"
  scientific     | "Mathematical or scientific"
}

pub data Details {
  number: MuseumNumber,
  period: Period = :unknown,
  genre: Genre = :unknown,
  findspot: Findspot = "",
  description: Remarks = "",
  is_fragile: Bool = false,
}

// As seen with the writing upright. The order is clockwise.
pub type Side = top | right | bottom | left

pub fn Side.turned(self, quarters: Size) -> Side { Side.all[(Int(self) + quarters) % 4] }

pub type Label = Text where 1 <= it.char_count() <= 3

pub data BrokenEdge { key label: Label, side: Side }

pub const max_edges = 24

// The edges of one side are in reading order, from the left or from the top.
pub type BrokenEdges = List<BrokenEdge> where it.size <= max_edges
