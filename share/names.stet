// A person's name among the app's own words. It may run from the right, and mustn't take them
// along, so it's always shown in an isolate. On the page, PersonName does that.
import unicode

// Leaves out whatever could turn the name backward, or break out of its isolate.
pub fn contained(name: Str) -> Text {
  var kept = ""
  for char in name.chars {
    if char is '\u{202a}'..='\u{202e}' | '\u{2066}'..='\u{2069}' { continue }
    may_end_paragraph = unicode.category(char) is :control | :line_separator | :paragraph_separator
    kept.push_char(if may_end_paragraph { ' ' } else { char })
  }

  kept.trim()
}

// For a title or a refusal, which has no markup. A name in ASCII runs as the app's words do.
pub fn in_plain_text(name: Str) -> Text {
  kept = contained(name)
  if kept.is_ascii() { kept } else { "\u{2068}{kept}\u{2069}" }
}

// Persian and Kurdish need U+200C to spell a name.
expect contained("علی\u{200c}رضا") == "علی\u{200c}رضا"
