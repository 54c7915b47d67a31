import ./puzzle { piano }

// Sam sets PIANO. The first guesser lacks the red clue, the next the gold, and so on.
pub fn dealt(guesser_ids: List<Text> = ["ann", "bo", "cy"]) -> Round {
  deal("sam", puzzle.read(piano), guesser_ids, :red)
}

// An empty text is a pass.
pub fn said(text: Str) -> Answer {
  if text.is_empty() { :passed } else { :word(words.read(text, "word")) }
}

// Has each guesser in turn lock one of the answers.
pub fn lock_all(edit round: Round, attempt: Attempt, answers: [Str]) {
  for i, text in answers { round.lock(copy round.guessers[i].id, attempt, said(text)) }
}

test "every pair goes to someone, and they're shared out evenly" {
  count = each(3..=11)
  round = deal("sam", puzzle.read(piano), List.filled_by(count, i => "p{i}"), each(Ring.all))
  holders = Ring.all.map(ring => round.guessers.count(it => it.missing == ring))
  expect holders.sum() == count
  expect holders.all(held_by => held_by == count / 3 or held_by == count.ceil_div(3))
}

test "second guesses open when the last first guess is locked" {
  var round = dealt()
  lock_all(edit round, :first, ["harp", ""])
  expect round.open_attempt() == :first and round.awaits("cy") and not round.awaits("ann")
  expect round.lock("ann", :second, said("piano")) fails e and e.message.contains("begin when")

  round.lock("cy", :first, said("car"))
  expect round.open_attempt() == :second and round.awaits("ann") and not round.awaits("sam")
  lock_all(edit round, :second, ["piano", "piano", "organ"])
  expect round.open_attempt() is none and not round.awaits("ann")
}

test "a locked guess can't be changed, and a late first guess doesn't become the second" {
  var round = dealt()
  lock_all(edit round, :first, ["harp", "kite", "car"])
  expect round.lock("ann", :first, said("piano")) fails e and e.message.contains("already locked")
  expect round.awaits("ann")
}

test "neither the setter nor an onlooker has a guess" {
  var round = dealt()
  expect round.lock(each("sam", "ed"), :first, said("piano")) fails e and e.kind is :forbidden
}
