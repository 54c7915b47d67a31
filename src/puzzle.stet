// A secret word and its three clues.
import calls
import ../share/ring { Ring }
import ./words { SavedWord, Word }

// This has to hold the puzzles of every edition. `read` holds a new one to the latest.
pub data Puzzle { word: SavedWord, red: SavedWord, gold: SavedWord, blue: SavedWord }
  where are_all_different([word, red, gold, blue])

fn are_all_different(all: [Str]) -> Bool {
  Set.of(all.map(it => words.key(it, edition: :first))).size == all.size
}

pub fn Puzzle.clue(self, ring: Ring) -> Str {
  match ring {
    :red => @red
    :gold => @gold
    :blue => @blue
  }
}

// A puzzle as it's typed in a form.
pub data PuzzleText { word: Text, red: Text, gold: Text, blue: Text }

pub fn Puzzle.text(self) -> PuzzleText {
  PuzzleText { word: @word, red: @red, gold: @gold, blue: @blue }
}

// Returns the puzzle, or refuses the first field that's wrong.
pub fn read(typed: PuzzleText) -> Puzzle {
  word = words.read(typed.word, "word")
  red = read_clue(typed.red, :red, word, [])
  gold = read_clue(typed.gold, :gold, word, [red])
  blue = read_clue(typed.blue, :blue, word, [red, gold])
  Puzzle { word, red, gold, blue }
}

fn read_clue(typed: Str, ring: Ring, word: Str, earlier: [Str]) -> Word {
  clue = words.read(typed, ring.name)
  if words.is_same(clue, word) {
    fail calls.invalid("A clue can't be the secret word.", field: ring.name)
  }

  if earlier.any(other => words.is_same(clue, other)) {
    fail calls.invalid("The three clues have to be different.", field: ring.name)
  }

  clue
}
