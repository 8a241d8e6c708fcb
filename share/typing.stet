// Text that's pasted, or typed beside Arabic, has odd spaces and marks that don't show.
import unicode

// The words that a reader would see in it.
pub fn visible_words(typed: Str) -> List<Text> {
  var visible = ""
  for char in typed.chars {
    if not unicode.is_default_ignorable(char) { visible.push_char(char) }
  }

  unicode.words(visible).map(word => Text(word))
}

pub fn looks_blank(typed: Str) -> Bool { visible_words(typed).is_empty() }
