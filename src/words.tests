test "a word may have accents, digits, and hyphens or apostrophes inside it" {
  word = each(
    "piano",
    "Café",
    "yo-yo",
    "o'clock",
    "o’clock",
    "R2D2",
    "钢琴",
    "पियानो",
    "abcdefghijklmnopqrst",
  )
  expect read(" {word}\u{a0}", "word") == word
}

test "anything but one short word is refused at its field" {
  typed = each(
    "",
    " ",
    "ice cream",
    "ice\u{a0}cream",
    "ice_cream",
    "a,b",
    "-",
    "-a",
    "a-",
    "a--b",
    "🎹",
    "\u{3164}",
    "ice\u{3164}cream",
    "abcdefghijklmnopqrstu",
  )
  expect read(typed, "red") fails e and e.field == "red"
}

test "capitals, hyphens and apostrophes make no difference, and accents do" {
  expect is_same("PIANO", "piano") and is_same("yoyo", "Yo-Yo") and is_same("o’clock", "o'clock")
  expect is_same("cafe\u{301}", "CAFÉ")
  expect not is_same("cafe", "café") and not is_same("pianos", "piano")
}

test "typos, plurals and other spellings are near" {
  (guess, word) = each(
    ("paino", "piano"),
    ("pianos", "Piano"),
    ("color", "colour"),
    ("cafe", "café"),
    ("ax", "axe"),
    ("cherries", "cherrys"),
    ("rithm", "rhythm"),
  )
  expect is_near(guess, word) and is_near(word, guess)
}

test "the word itself isn't near, and nor is a different one" {
  expect not is_near(each("PIANO", "pia-no", "organ", "pirate", "pi", "plant"), "piano")
}

// This tries every way to turn a into b.
fn slow_typos(a: [Char], b: [Char]) -> Int {
  if a.is_empty() or b.is_empty() { return a.size + b.size }
  var ways: List<Int> = [
    slow_typos(a[1..], b) + 1,
    slow_typos(a, b[1..]) + 1,
    slow_typos(a[1..], b[1..]) + (if a[0] == b[0] { 0 } else { 1 }),
  ]

  if a.size > 1 and b.size > 1 and a[0] == b[1] and a[1] == b[0] {
    ways.push(slow_typos(a[2..], b[2..]) + 1)
  }

  ways.min() else never
}

type Letter = Char where 'a' <= it <= 'c'
type Short = List<Letter> where it.size <= 6

test "typos are counted as a slow search counts them" (a: Short, b: Short) {
  expect typos_between(a, b) == slow_typos(a, b)
}
