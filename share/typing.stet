// Text that's pasted, or typed beside Arabic, has odd spaces and marks that don't show.
import unicode

// The words that a reader would see in it.
pub fn visible_words(typed: Str) -> List<Text> {
  var visible = ""
  for char in typed.chars {
    if not unicode.is_default_ignorable(char) { visible.push_char(char) }
  }

  unicode.words(visible).map(word => Text(word))
}

pub fn looks_blank(typed: Str) -> Bool {
  visible_words(typed).all(word => unicode.trim_where(word, draws_nothing).is_empty())
}

// Unicode counts these as neither spaces nor marks to ignore. They're the controls, Braille's blank
// and music's, and the marks for where an annotation or an object goes.
fn draws_nothing(char: Char) -> Bool {
  unicode.category(char) is :control or char is '\u{2800}' | '\u{1d159}' | '\u{fff9}'..='\u{fffc}'
}
