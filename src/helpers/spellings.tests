// Draws ways of typing the same thing from all of Unicode, and not just those that we thought of.
import unicode

pub data Spelling { space_pick: u16, mark_pick: u16, script_pick: u16 }

pub fn Spelling.space(self) -> Char { pick(unicode.property_ranges("White_Space"), @space_pick) }

// A character that doesn't show.
pub fn Spelling.mark(self) -> Char {
  pick(unicode.property_ranges("Default_Ignorable_Code_Point"), @mark_pick)
}

// Writes these digits in one of the world's scripts, each of which has its ten in a row.
pub fn Spelling.digits(self, ascii: Str) -> Text {
  zero = Int(pick(unicode.category_ranges("Nd"), @script_pick, step: 10))
  var written = ""
  for digit in ascii.bytes { written.push_char(char_of(zero + Int(digit - '0'))) }
  written
}

fn pick(ranges: List<Int>?, n: Int, step: Int = 1) -> Char {
  bounds = ranges else panic("no such property")
  at = 2 * (n % (bounds.size / 2))
  char_of(bounds[at] + (n / bounds.size * step) % (bounds[at + 1] - bounds[at] + 1))
}

fn char_of(code: Int) -> Char { Char.of(code) else panic("not a character") }
