// What one player may see of a round. This is the only way for a query to read a Round.
part of round

// How far a round has got, which is the same for every player.
pub data Progress {
  setter_id: Text,
  stage: Stage,
  open_attempt: Attempt?,
  ends_at: Moment?,  // when the time is up for the open guess, if it has a clock
  awaited_ids: List<Text>,
  skippable_ids: List<Text>,
  is_every_pair_tried: Bool,
}

pub fn Progress.is_finished(self) -> Bool { @stage is :scored | :called_off }

pub fn Round.progress(self) -> Progress {
  claim result.is_finished() == @waits_for_nobody()
  claim every id: Text {
    result.awaited_ids.has(id) == (not @is_called_off and @is_held_up_by(id))
  }

  ids = @guesser_ids()
  Progress {
    setter_id: @setter_id,
    stage: @stage(),
    open_attempt: @open_attempt(),
    ends_at: @ends_at(),
    awaited_ids: ids.filter(id => @awaits(id)),
    skippable_ids: ids.filter(id => @can_skip(id)),
    is_every_pair_tried: @is_every_pair_tried(),
  }
}

// In all of these types, a secret is none until the viewer may see it.
pub data Sight {
  progress: Progress,
  word: Text?,
  clues: Clues,
  guessers: List<SeenGuesser>,
  outcome: Outcome?,
}

pub data SeenGuesser { id: Text, missing: Ring, first: SeenGuess, second: SeenGuess, points: Int }
pub data SeenGuess { is_locked: Bool, answer: Answer?, mark: Mark? }

// A guess is `near` while the host owes a ruling on it.
pub type Mark = right | wrong | near

pub data Outcome {
  first_right: Int,
  second_right: Int,
  setter_points: Int,
  spellings: List<Spelling>,
}

// A guess that isn't the word. It has no verdict if it wasn't near and the host has let it be.
pub data Spelling { key text: Text, verdict: Verdict? }

pub fn Round.seen_by(self, viewer_id: Str) -> Sight {
  is_revealed = @are_locked(:second)
  Sight {
    progress: @progress(),
    word: @word_for(viewer_id),
    clues: Clues {
      red: @clue_for(viewer_id, :red),
      gold: @clue_for(viewer_id, :gold),
      blue: @clue_for(viewer_id, :blue),
    },
    guessers: @guessers.map(guesser => SeenGuesser {
      id: guesser.id,
      missing: guesser.missing,
      first: @guess_for(viewer_id, guesser, :first),
      second: @guess_for(viewer_id, guesser, :second),
      points: @guesser_points(guesser),
    }),
    outcome: if is_revealed { @outcome() } else { none },
  }
}

pub fn Round.word_for(self, viewer_id: Str) -> Text? {
  claim result == @word_known_to(viewer_id)

  if viewer_id == @setter_id or @are_locked(:second) { @puzzle.word } else { none }
}

fn Round.clue_for(self, viewer_id: Str, ring: Ring) -> Text? {
  is_in_their_pair = @guessers.any(it => it.id == viewer_id)
    and not @guessers.any(it => it.id == viewer_id and it.missing == ring)
  may_see = is_in_their_pair or viewer_id == @setter_id or @are_locked(:first)
  if may_see { @puzzle.clue(ring) } else { none }
}

fn Round.guess_for(self, viewer_id: Str, guesser: Guesser, attempt: Attempt) -> SeenGuess {
  answer = guesser.answer(attempt)
  SeenGuess {
    is_locked: answer is not none,
    answer: if viewer_id == guesser.id or @are_locked(attempt) { answer } else { none },
    mark: if @are_locked(:second) { @mark(answer) } else { none },
  }
}

fn Round.mark(self, answer: Answer?) -> Mark {
  if @is_right(answer) { return :right }
  is_near = answer is some(:word(guess)) and @rulings.get(@key(guess)) == :owed
  if is_near { :near } else { :wrong }
}

fn Round.outcome(self) -> Outcome {
  Outcome {
    first_right: @right_count(:first),
    second_right: @right_count(:second),
    setter_points: @setter_points(),
    spellings: @other_spellings().map(text => Spelling { text, verdict: @rulings.get(@key(text)) }),
  }
}
