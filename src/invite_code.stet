// The code that lets someone into a game, such as K7QM-2X9D. It's short enough to read out.

// This leaves out what's easily misread: 0, O, 1, I and L.
const alphabet = "23456789ABCDEFGHJKMNPQRSTUVWXYZ"

pub fn random() -> Text { "{random_half()}-{random_half()}" }

fn random_half() -> Text {
  var half = ""
  for _ in 0..4 { half.push_char(Char(alphabet[Random.below(alphabet.size)])) }
  half
}

// Returns what's compared, so that case, spaces and the hyphen don't matter.
pub fn key(typed: Str) -> Text { typed.upper_ascii().replace("-", "").replace(" ", "") }

expect key(" k7qm 2x9d") == key("K7QM-2X9D")
expect key("K7QM-2X9E") != key("K7QM-2X9D")
