// What counts as one word, and when two spellings are the same or nearly so.
import calls
import text_search
import unicode
import ../share/limits { max_letters }

// The editions of these rules. In the first, ʼ (U+02BC) and an accent with no letter were letters.
// Saved puzzles and scores still depend on it, so a change to the rules needs a new one.
pub type Edition = first | second

pub const latest = Edition.second

pub type Word = Text where is_one_word(it, latest)

// A word that any edition took.
pub type SavedWord = Text where is_one_word(it, :first)

// Phones type a curly apostrophe, and Ukrainian has its own.
fn is_joiner(c: Char, edition: Edition) -> Bool {
  c is '-' | '\'' | '’' or (c == '\u{2bc}' and edition is not :first)
}

fn is_one_word(text: Str, edition: Edition) -> Bool {
  var is_after_letter = false
  for c in text.chars {
    if is_joiner(c, edition) {
      if not is_after_letter { return false }
      is_after_letter = false
    } else if unicode.is_word_char(c) and not unicode.is_default_ignorable(c) {
      is_lone_accent = not is_after_letter and unicode.mark_category(c) is not none
      if is_lone_accent and edition is not :first { return false }
      is_after_letter = true
    } else {
      return false
    }
  }

  is_after_letter and text.char_count() <= max_letters
}

// Reads what was typed in a form's field, or refuses it there.
pub fn read(typed: Str, field: Str) -> Word {
  Word.of(unicode.nfc(unicode.trim(typed)))
    else fail calls.invalid("Use one word, of up to {max_letters} letters.", field: field)
}

// Returns what's compared, so that capitals, hyphens and apostrophes make no difference.
pub fn key(word: Str, edition: Edition = latest) -> Text {
  var letters = ""
  for c in unicode.name_key(word).chars {
    if not is_joiner(c, edition) { letters.push_char(c) }
  }

  letters
}

pub fn is_same(a: Str, b: Str) -> Bool { key(a) == key(b) }

// Whether the host should be asked about a guess. It may have one typo, or one for every three
// letters of the longer spelling, or be the word's plural or singular. It may have any number of
// wrong accents besides.
pub fn is_near(guess: Str, word: Str) -> Bool {
  not is_same(guess, word) and are_close(key(guess), key(word))
}

// Dropping accents turns æ into two letters, so the keys are compared as they are too.
fn are_close(guess_key: Str, word_key: Str) -> Bool {
  (plain_guess, plain_word) = (text_search.fold(guess_key), text_search.fold(word_key))
  have_few_typos(guess_key, word_key)
    or have_few_typos(plain_guess, plain_word)
    or is_plural_of(plain_guess, plain_word)
    or is_plural_of(plain_word, plain_guess)
}

// How a singular may end, and how its plural then does. An added "s" is near as a typo.
const plural_endings: List<(Text, Text)> = [("", "es"), ("y", "ies"), ("f", "ves"), ("fe", "ves")]

fn is_plural_of(plural: Str, singular: Str) -> Bool {
  plural_endings.any(((one, many)) => {
    singular.strip_suffix(one) is some(stem) and plural == "{stem}{many}"
  })
}

fn have_few_typos(guess: Str, word: Str) -> Bool {
  (typed, meant) = (letters_of(guess), letters_of(word))
  typos_between(typed, meant) <= max(1, max(typed.size, meant.size) / 3)
}

fn letters_of(text: Str) -> List<Char> {
  var letters = List<Char>()
  for c in text.chars { letters.push(c) }
  letters
}

// A typo is a letter that's added, dropped, changed or swapped with its neighbor.
fn typos_between(a: [Char], b: [Char]) -> Int {
  // `typos[i][j]` is the answer for the first i letters of a and the first j of b.
  var typos = List.filled_by(a.size + 1, i => List.filled_by(b.size + 1, j => i + j))
  for i in 1..=a.size {
    for j in 1..=b.size {
      changed = typos[i - 1][j - 1] + (if a[i - 1] == b[j - 1] { 0 } else { 1 })
      var fewest = min(changed, min(typos[i - 1][j], typos[i][j - 1]) + 1)
      is_swap = i > 1 and j > 1 and a[i - 1] == b[j - 2] and a[i - 2] == b[j - 1]
      if is_swap { fewest = min(fewest, typos[i - 2][j - 2] + 1) }
      typos[i][j] = fewest
    }
  }

  typos[a.size][b.size]
}
