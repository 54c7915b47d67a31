// The puzzles that tests play with. This file has no tests.
import ./puzzle { PuzzleText }

pub const piano = PuzzleText { word: "piano", red: "keys", gold: "pedals", blue: "strings" }
pub const leaf = PuzzleText { word: "leaf", red: "gold", gold: "tea", blue: "table" }
pub const bank = PuzzleText { word: "bank", red: "river", gold: "piggy", blue: "vault" }
pub const shark = PuzzleText { word: "shark", red: "loan", gold: "tank", blue: "fin" }

// For a test where only the word matters.
pub fn with_word(word: Str) -> PuzzleText { PuzzleText { word, red: "r", gold: "g", blue: "b" } }
