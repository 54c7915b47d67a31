test "a word may have accents, digits, and hyphens or apostrophes inside it" {
  word = each(
    "piano",
    "Café",
    "yo-yo",
    "o'clock",
    "o’clock",
    "R2D2",
    "钢琴",
    "पियानो",
    "abcdefghijklmnopqrst",
  )
  expect read(" {word}\u{a0}", "word") == word
}

test "anything but one short word is refused at its field" {
  typed = each(
    "",
    " ",
    "ice cream",
    "ice\u{a0}cream",
    "ice_cream",
    "a,b",
    "-",
    "-a",
    "a-",
    "a--b",
    "a\u{2bc}",
    "a-\u{301}",
    "🎹",
    "\u{3164}",
    "ice\u{3164}cream",
    "abcdefghijklmnopqrstu",
  )
  expect read(typed, "red") fails e and e.field == "red"
}

test "capitals, hyphens and apostrophes make no difference, and accents do" {
  expect is_same("PIANO", "piano") and is_same("yoyo", "Yo-Yo") and is_same("o’clock", "o'clock")
  expect is_same("o\u{2bc}clock", "o'clock")
  expect is_same("cafe\u{301}", "CAFÉ")
  expect not is_same("cafe", "café") and not is_same("pianos", "piano")
}

test "typos, plurals and other spellings are near" {
  (guess, word) = each(
    ("paino", "piano"),
    ("pianos", "Piano"),
    ("color", "colour"),
    ("cafe", "café"),
    ("ax", "axe"),
    ("cherries", "cherrys"),
    ("rithm", "rhythm"),
  )
  expect is_near(guess, word) and is_near(word, guess)
}

test "the word itself isn't near, and nor is a different one" {
  expect not is_near(each("PIANO", "pia-no", "organ", "pirate", "pi", "plant"), "piano")
}

// The most typos that are near, by the size of the longer spelling. This is NOTES.md's rule.
table most_typos(letters: Int) -> Int {
  0..=5   => 1
  6..=8   => 2
  9..=11  => 3
  12..=14 => 4
  15..=17 => 5
  else    => 6
}

test "at every length, a guess is near up to its last allowed typo and no further" {
  size = each(2..=max_letters)
  word = Text("abcdefghijklmnopqrst"[..size])
  for typos in 1..size {
    is_allowed = typos <= most_typos(size)
    kept = word[..size - typos]
    expect is_near("{kept}{"z".repeat(typos)}", word) == is_allowed  // changed
    expect is_near(kept, word) == is_allowed                         // dropped
    expect is_near(word, kept) == is_allowed                         // added
  }
}

test is_near {
  // Two added letters are near once they make six.
  "boxs", "box"       => true
  "boxer", "box"      => false
  "dished", "dish"    => true

  // A plural is near however short it is, if it has one of the usual endings.
  "cats", "cat"       => true
  "dishes", "dish"    => true
  "boxes", "box"      => true
  "box", "boxes"      => true
  "b-o-x-e's", "box"  => true
  "FLIES", "fly"      => true
  "cities", "city"    => true
  "wolves", "wolf"    => true
  "wife", "wives"     => true
  "leaves", "léaf"    => true
  "mice", "mouse"     => false
  "cattle", "cat"     => false
  "foxes", "box"      => false
  "flves", "fly"      => false
  "leaies", "leaf"    => false
  "boxies", "box"     => false
  "boxeses", "box"    => false

  // A swap is one typo, but only of neighbors.
  "bxo", "box"        => true
  "xob", "box"        => false
  "aipon", "piano"    => false
  "ugiatr", "guitar"  => true

  // Capitals, hyphens and apostrophes are neither typos nor letters.
  "B-O-X-S", "box"    => true
  "b-o-x-e'r", "box"  => false

  // Wrong accents aren't typos, and don't allow any more of them.
  "ete", "été"        => true
  "e\u{301}te", "été" => true
  "eleves", "élève"   => true
  "IŞIK", "ışık"      => true
  "etat", "été"       => false
  "bør", "bær"        => true

  // One typo is always allowed, even if it's the whole word.
  "a", "I"            => true
  "nite", "night"     => false
}

// This tries every way to turn a into b.
fn slow_typos(a: [Char], b: [Char]) -> Int {
  if a.is_empty() or b.is_empty() { return a.size + b.size }
  var ways: List<Int> = [
    slow_typos(a[1..], b) + 1,
    slow_typos(a, b[1..]) + 1,
    slow_typos(a[1..], b[1..]) + (if a[0] == b[0] { 0 } else { 1 }),
  ]

  if a.size > 1 and b.size > 1 and a[0] == b[1] and a[1] == b[0] {
    ways.push(slow_typos(a[2..], b[2..]) + 1)
  }

  ways.min() else never
}

type Letter = Char where 'a' <= it <= 'c'
type Short = List<Letter> where it.size <= 6

test "typos are counted as a slow search counts them" (a: Short, b: Short) {
  expect typos_between(a, b) == slow_typos(a, b)
}

// Each row is a plain letter, and then other ways in which a keyboard may give it.
const forms: List<List<Text>> = [
  ["a", "á", "Å", "ậ"],
  ["e", "é", "È", "e\u{302}"],
  ["i", "ı", "İ", "ï"],
  ["l", "ł", "Ľ", "ｌ"],
  ["o", "ø", "Ő", "ờ"],
]

type Row = Int where 0 <= it < 5
type Form = Int where 0 <= it < 4
type Spelled = List<(Row, Form)> where 1 <= it.size <= 8

fn as_typed(letters: Spelled) -> Text { letters.map(((row, form)) => forms[row][form]).join("") }
fn plainly(letters: Spelled) -> Text { letters.map(((row, _)) => forms[row][0]).join("") }

fn is_right_or_near(guess: Str, word: Str) -> Bool { is_same(guess, word) or is_near(guess, word) }

test "accents never keep a guess from the host, even beside a typo" (word: Spelled, added: Row) {
  for guess in [plainly(word), plainly(word) + forms[added][0]] {
    expect is_right_or_near(guess, as_typed(word)) and is_right_or_near(as_typed(word), guess)
  }
}

// How a singular ends, and how its plural then does. This is NOTES.md's rule.
table Plural | one: Str | many: Str {
  cats       | ""       | "s"
  boxes      | ""       | "es"
  flies      | "y"      | "ies"
  leaves     | "f"      | "ves"
  wives      | "fe"     | "ves"
}

type Style = plain | capitals | accents | hyphens | apostrophes

// These reach into a word's ending too.
table styled(word: Str, style: Style) -> Text {
  _ | :plain       => word
  _ | :capitals    => unicode.upper(word)
  _ | :accents     => word.replace("e", "é").replace("y", "ÿ").replace("s", "š").replace("f", "ḟ")
  _ | :hyphens     => word.replace("v", "-v").replace("y", "-y").replace("f", "-f")
  _ | :apostrophes => word.replace("s", "’s").replace("f", "'f")
}

test "the host is asked about any plural or singular, however it's typed" (stem: Spelled) {
  plural = each(Plural.all)
  for one in Style.all.map(style => styled(as_typed(stem) + plural.one, style)) {
    for many in Style.all.map(style => styled(plainly(stem) + plural.many, style)) {
      expect is_near(many, one) and is_near(one, many) and not is_same(one, many)
    }
  }
}

// ## Apostrophes and accents, wherever they are

const apostrophes: List<Text> = ["'", "’", "\u{2bc}"]

// Each is a letter or a digit, an accent, a hyphen, or one of the three apostrophes.
type Piece = letter(Row, Form) | digit | accent | hyphen | apostrophe(Kind)
type Kind = Int where 0 <= it < 3
type Pieces = List<Piece> where it.size <= 6

fn typed_as(pieces: [Piece]) -> Text {
  pieces
    .map(piece => match piece {
      :letter(row, form) => copy forms[row][form]
      :digit => "7"
      :accent => "\u{301}"
      :hyphen => "-"
      :apostrophe(kind) => copy apostrophes[kind]
    })
    .join("")
}

fn is_taken(typed: Str) -> Bool {
  _ = read(typed, "word") catch _ { return false }
  true
}

test "a word is parts that begin with a letter or a digit, and are joined" (pieces: Pieces) {
  shape = pieces
    .map(piece => match piece {
      :letter(_, _) | :digit => "L"
      :accent => "^"
      :hyphen | :apostrophe(_) => "-"
    })
    .join("")

  expect is_taken(typed_as(pieces)) == shape.split('-').list().all(it => it.starts_with("L"))
}

test "no apostrophe changes whether a guess is right or near" (guess: Pieces, word: Pieces) {
  (typed, meant) = (typed_as(guess), typed_as(word))
  bare = [guess, word].map(pieces => typed_as(pieces.filter(it => it is not :apostrophe(_))))
  if not is_taken(typed) or not is_taken(meant) { return }
  expect is_same(typed, bare[0]) and is_same(typed, meant) == is_same(bare[0], bare[1])
  expect is_near(typed, meant) == is_near(bare[0], bare[1])
}

test "no combining mark in any script starts a word, and each visible one can follow a letter" {
  ranges = unicode.category_ranges("M") else never
  for range in ranges.chunks(2) {
    for code in range[0]..=range[1] {
      mark = Char.of(code) else never
      expect not is_taken("{mark}") and not is_taken("{mark}a")
      expect is_taken("a{mark}") != unicode.is_default_ignorable(mark)
    }
  }
}
