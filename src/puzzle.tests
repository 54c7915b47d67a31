import ./sample_puzzles { piano }

test "each clue goes in its own ring, without the spaces around it" {
  puzzle = read(PuzzleText { ..piano, gold: " pedals " })
  expect Ring.all.map(ring => Text(puzzle.clue(ring))) == ["keys", "pedals", "strings"]
  expect puzzle.text() == piano
}

test "a clue can't be the word, however it's written" {
  expect read(PuzzleText { ..piano, red: "PIANO" }) fails e and e.field == "red"
  expect read(PuzzleText { ..piano, gold: "pi-ano" }) fails e and e.field == "gold"
  expect read(PuzzleText { ..piano, blue: "Piano " }) fails e and e.field == "blue"
  expect read(PuzzleText { ..piano, red: "pi\u{2bc}ano" }) fails e and e.field == "red"
}

test "no clue is given twice" {
  expect read(PuzzleText { ..piano, gold: "Keys" }) fails e and e.field == "gold"
  expect read(PuzzleText { ..piano, blue: each("Keys", "Pedals") }) fails e and e.field == "blue"
}
