import ./puzzle { PuzzleText }
import ./sample_puzzles { piano }

// When a move is made, unless a test is about the clock.
pub const noon = Moment.epoch()

// Sam sets PIANO. The first guesser lacks the red clue, the next the gold, and so on.
pub fn dealt(guesser_ids: List<Text> = ["ann", "bo", "cy"], timer: Timer? = none) -> Round {
  deal("sam", puzzle.read(piano), guesser_ids, :red, timer: timer)
}

// An empty text is a pass.
pub fn said(text: Str) -> Answer {
  if text.is_empty() { :passed } else { :word(words.read(text, "word")) }
}

// Has each guesser in turn lock one of the answers.
pub fn lock_all(edit round: Round, attempt: Attempt, answers: [Str]) {
  for i, text in answers {
    round.lock(copy round.guessers[i].id, attempt, said(text), noon)
  }
}

// These make changes that no move makes, for the rules to refuse.
pub fn with_ruling(round: Round, spelling: Text, verdict: Verdict?) -> Round {
  var forged = copy round
  forged.rulings.retain((other, _) => other != spelling)
  if verdict is some(given) { forged.rulings[spelling] = given }
  forged
}

pub fn with_called_off(round: Round, is_called_off: Bool) -> Round {
  Round { ..round, is_called_off }
}

pub fn with_edition(round: Round, edition: words.Edition) -> Round { Round { ..round, edition } }

pub fn with_timer(round: Round, timer: Timer?) -> Round { Round { ..round, timer } }

test "every pair goes to someone, and they're shared out evenly" {
  count = each(3..=11)
  round = deal("sam", puzzle.read(piano), List.filled_by(count, i => "p{i}"), each(Ring.all))
  holders = Ring.all.map(ring => round.guessers.count(it => it.missing == ring))
  expect holders.sum() == count
  expect holders.all(held_by => held_by == count / 3 or held_by == count.ceil_div(3))
}

test "second guesses open when the last first guess is locked" {
  var round = dealt()
  lock_all(edit round, :first, ["harp", ""])
  expect round.open_attempt() == :first and round.awaits("cy") and not round.awaits("ann")
  expect round.lock("ann", :second, said("piano"), noon) fails e
    and e.message.contains("begin when")

  round.lock("cy", :first, said("car"), noon)
  expect round.open_attempt() == :second and round.awaits("ann") and not round.awaits("sam")
  lock_all(edit round, :second, ["piano", "piano", "organ"])
  expect round.open_attempt() is none and not round.awaits("ann")
}

test "the time starts again with the last first answer, and rulings have none" {
  var round = dealt(["ann", "bo", "cy", "di"], timer: Timer(2m, noon))
  for id in ["ann", "bo", "cy"] { round.lock(id, :first, said("harp"), noon + 10s) }
  expect round.ends_at() == noon + 2m
  round.lock("di", :first, each(said("car"), :passed, :skipped), noon + 3m)
  expect round.ends_at() == noon + 5m
  lock_all(edit round, :second, ["piano", "piano", "paino"])
  expect round.ends_at() == noon + 5m
  round.lock("di", :second, :passed, noon + 1h)
  expect round.stage() is :rulings and round.ends_at() is none
}

test "a locked guess can't be changed, and a late first guess doesn't become the second" {
  var round = dealt()
  lock_all(edit round, :first, ["harp", "kite", "car"])
  expect round.lock("ann", :first, said("piano"), noon) fails e
    and e.message.contains("already locked")
  expect round.awaits("ann")
}

test "neither the setter nor an onlooker has a guess" {
  var round = dealt()
  expect round.lock(each("sam", "ed"), :first, said("piano"), noon) fails e and e.kind is :forbidden
}

test "a guesser can be skipped, unless that would leave their pair untried" {
  var round = dealt(["ann", "bo", "cy", "di"])  // Ann and Di have the same pair.
  expect ["ann", "bo", "cy", "di", "sam"].filter(id => round.can_skip(id)) == ["ann", "di"]
  round.lock("di", :first, :skipped, noon)
  expect round.lock(each("ann", "bo"), :first, :skipped, noon) fails e
    and e.message.contains("every pair has to be tried")

  lock_all(edit round, :first, ["harp", "kite", "car"])
  expect round.can_skip("bo") and round.awaits("di")
  round.lock("bo", :second, :skipped, noon)
}

test "however many guess, skipping all who can be skipped leaves one for each pair" {
  ids = List.filled_by(each(3..=11), i => "p{i}")
  var round = dealt(ids)
  for id in each(copy ids, ids.reversed()) {
    if round.can_skip(id) {
      round.lock(id, :first, :skipped, noon)
    } else {
      expect round.lock(id, :first, :skipped, noon) fails e and e.message.contains("every pair")
    }
  }

  left = round.guessers.filter(it => it.first is none)
  expect left.map(it => Int(it.missing)).sorted() == [0, 1, 2]
}

test "a round that's called off takes no guess, and shows no more than it did" {
  var round = dealt()
  lock_all(edit round, :first, ["piano", "kite"])
  before = round.seen_by("cy")
  round.call_off()
  progress = Progress {
    setter_id: "sam",
    stage: :called_off,
    open_attempt: none,
    ends_at: none,
    awaited_ids: [],
    skippable_ids: [],
    is_every_pair_tried: false,
  }

  expect round.seen_by("cy") == Sight { ..before, progress }
  expect round.progress().is_finished() and not round.awaits("cy")
  expect round.lock("cy", :first, :passed, noon) fails e
    and e.message.contains("called this round off")
  expect round.rule_on("kite", true) fails e and e.message.contains("called this round off")
}

test "moving on is refused until the very moment that time is up, and for any other guess" {
  var round = dealt(["ann", "bo", "cy", "di"], timer: Timer(2m, noon))
  lock_all(edit round, :first, ["harp", "", "paino"])
  expect round.move_on(:first, noon + 2m - 1us) fails e and e.message == "The time isn't up yet."
  expect round.move_on(:second, noon + 1h) fails e and e.message.contains("moved on")
  round.move_on(:first, noon + 2m)
  expect round.guessers.map(it => it.first == :skipped) == [false, false, false, true]
  expect round.move_on(each(Attempt.all), noon + 4m - 1us) fails _
  expect round.move_on(:first, noon + 1h) fails e and e.message.contains("moved on")

  round.move_on(:second, noon + 4m)
  expect round.stage() is :rulings and round.guessers.all(it => it.second == :skipped)
  expect round.move_on(:second, noon + 1h) fails e and e.message.contains("moved on")
}

test "a skip isn't a try, so moving on calls the round off if the other with that pair is awaited" {
  var round = dealt(["ann", "bo", "cy", "di"], timer: Timer(2m, noon))
  round.lock("di", :first, :skipped, noon)
  for id in ["bo", "cy"] { round.lock(id, :first, :passed, noon) }
  round.move_on(:first, noon + 2m)
  expect round.stage() is :called_off
  expect round.move_on(:first, noon + 1h) fails e and e.message.contains("called this round off")
}

test "a round can't be called off once the first guesses are shown" {
  seconds: [Str] = ["piano", each("piano", "paino"), "organ"]
  var round = played(["harp", "kite", "car"], seconds[..each(0..=3)])
  expect round.call_off() fails e and e.message.contains("this round stands")
}

// ## Scoring

pub fn played(first: [Str], second: [Str]) -> Round {
  var round = dealt(List.filled_by(first.size, i => ["ann", "bo", "cy", "di", "ed"][i]))
  lock_all(edit round, :first, first)
  lock_all(edit round, :second, second)
  round
}

// The setter's points, and then each guesser's.
fn scores(round: Round) -> List<Int> {
  [round.setter_points()] + round.guessers.map(it => round.guesser_points(it))
}

test "the setter scores when every pair misleads and most solve the trio" {
  expect scores(played(["harp", "", "car"], ["Piano", "organ", "PIANO"])) == [5, 2, 0, 2]
}

test "one right first guess costs the setter the round" {
  expect scores(played(["piano", "kite", "car"], ["piano", "piano", "piano"])) == [0, 5, 2, 2]
  expect scores(played(["harp", "kite", "piano"], ["piano", "piano", "organ"])) == [0, 2, 2, 3]
}

test "half isn't most, and a pass counts against the setter" {
  misses: [Str] = ["harp", "kite", "car", "bike"]
  expect scores(played(misses, ["piano", "piano", "organ", ""])) == [0, 2, 2, 0, 0]
  expect scores(played(misses, ["piano", "piano", "piano", ""])) == [5, 2, 2, 2, 0]
  expect scores(played(misses[..3], ["piano", "", ""])) == [0, 2, 0, 0]
}

test "nobody scores until the host has ruled on each near spelling" {
  var round = played(["harp", "kite", "car"], ["piano", "paino", "pianos"])
  expect round.stage() is :rulings and scores(round) == [0, 0, 0, 0]
  round.rule_on("paino", true)
  expect round.stage() is :rulings and scores(round) == [0, 0, 0, 0]
  round.rule_on("pianos", false)
  expect round.stage() is :scored and scores(round) == [5, 2, 2, 0]
}

test "the host is asked about the word without its accents, before the setter can score" {
  var round = deal("sam", puzzle.read(PuzzleText { ..piano, word: "élève" }), ["a", "b", "c"], :red)
  lock_all(edit round, :first, ["eleve", "kite", "car"])
  lock_all(edit round, :second, ["élève", "élève", "élève"])
  expect round.stage() is :rulings and scores(round) == [0, 0, 0, 0]
  round.rule_on("eleve", true)
  expect scores(round) == [0, 5, 2, 2]
}

test "a ruling holds for everyone who used that spelling, in either guess, and can be changed" {
  var round = played(["Paino", "kite", "car"], ["piano", "paino", "piano"])
  round.rule_on("PAINO", true)
  expect scores(round) == [0, 5, 2, 2]
  round.rule_on("paino", false)
  expect scores(round) == [5, 2, 0, 2]
}

test "the host may count a spelling that wasn't noticed as near" {
  var round = played(["harp", "kite", "car"], ["piano", "pianoforte", "organ"])
  expect scores(round) == [0, 2, 0, 0]
  round.rule_on("pianoforte", true)
  expect scores(round) == [5, 2, 2, 0]
}

test "the host can't rule against the word, or on what nobody guessed" {
  var round = played(["harp", "kite", "car"], ["piano", "piano", "organ"])
  expect round.rule_on(each("Piano", "tuba"), false) fails e
    and e.message.contains("nothing to rule on")
}

test "an early ruling is refused in the same words, whatever it's about" {
  var round = dealt()
  lock_all(edit round, :first, ["harp", "kite", "car"])
  lock_all(edit round, :second, ["organ"])
  expect round.rule_on(each("piano", "organ", "tuba"), true) fails e
    and e.message.contains("have to wait")
}

// ## What each player sees

const all_clues = Clues { red: "keys", gold: "pedals", blue: "strings" }

test "each guesser sees their own pair, the setter sees all, and an onlooker sees nothing" {
  round = dealt()
  expect round.seen_by("ann").clues == Clues { ..all_clues, red: none }
  expect round.seen_by("bo").clues == Clues { ..all_clues, gold: none }
  expect round.seen_by("cy").clues == Clues { ..all_clues, blue: none }
  expect round.seen_by("sam").clues == all_clues and round.seen_by("sam").word == "piano"
  expect round.seen_by("ed").clues == Clues { red: none, gold: none, blue: none }
  expect round.seen_by(each("ann", "ed")).word is none
}

test "a guess shows only to its guesser, until all are locked" {
  var round = dealt()
  lock_all(edit round, :first, ["piano", "kite"])
  firsts = round.seen_by("ann").guessers.map(it => it.first)
  expect firsts.map(it => it.is_locked) == [true, true, false]
  expect firsts.map(it => it.answer) == [some(said("piano")), none, none]

  round.lock("cy", :first, :passed, noon)
  lock_all(edit round, :second, ["piano"])
  sight = round.seen_by("bo")
  expect sight.guessers[0].first == SeenGuess { is_locked: true, answer: said("piano"), mark: none }
  expect sight.guessers[0].second == SeenGuess { is_locked: true, answer: none, mark: none }
  expect sight.clues == all_clues and sight.word is none and sight.outcome is none
}

test "after the last guess, everyone sees the word and how each guess did" {
  sight = played(["harp", "", "Harp"], ["Piano", "paino", "organ"]).seen_by("ed")
  expect sight.word == "piano"
  expect sight.guessers.map(it => it.second.mark) == [some(:right), some(:near), some(:wrong)]
  expect sight.outcome == Outcome {
    first_right: 0,
    second_right: 1,
    setter_points: 0,
    spellings: [
      Spelling { text: "harp", verdict: none },
      Spelling { text: "paino", verdict: :owed },
      Spelling { text: "organ", verdict: none },
    ],
  }
}
