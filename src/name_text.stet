// How a person's name is shown, and when two names count as the same.
import unicode

// Returns what's compared. A page doesn't show extra spaces or invisible characters, so like
// capitals, they make no difference.
pub fn key(name: Str) -> Text {
  visible = without(name, c => unicode.is_default_ignorable(c) or is_blank_symbol(c))
  unicode.name_key(unicode.words(visible).join(" "))
}

// A direction control would reorder the name, and a blank could pass for a space in it. Other
// invisible characters stay, since some scripts and emoji need them.
pub fn as_shown(own: Str) -> Text {
  without(own, c => controls_direction(c) or is_blank_symbol(c))
}

// The empty braille cell and the object placeholder, which Unicode doesn't list as invisible.
fn is_blank_symbol(c: Char) -> Bool { c is '\u{2800}' | '\u{fffc}' }

fn controls_direction(c: Char) -> Bool {
  c is '\u{61c}' | '\u{200e}' | '\u{200f}' | '\u{202a}'..='\u{202e}' | '\u{2066}'..='\u{2069}'
}

fn without(text: Str, is_dropped: fn(Char) -> Bool) -> Text {
  var kept = ""
  for c in text.chars {
    if not is_dropped(c) { kept.push_char(c) }
  }

  kept
}
