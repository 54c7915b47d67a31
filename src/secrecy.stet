// Proofs that a Sight keeps the round's secrets. They don't use the helpers that make one, so that
// a slip there can't change what's claimed here.
part of round

spec fn Round.awaits_a_first_guess(self) -> Bool {
  any guesser in @guessers { guesser.first is none }
}

spec fn Round.awaits_a_second_guess(self) -> Bool {
  any guesser in @guessers { guesser.second is none }
}

pub proof fn missing_clue_stays_hidden(round: Round, guesser: Guesser) {
  require round.awaits_a_first_guess() and round.guessers.has(guesser)
  claim round.seen_by(guesser.id).clues.get(guesser.missing) is none
}

pub proof fn onlooker_sees_no_clue(round: Round, viewer_id: Text) {
  require round.awaits_a_first_guess() and viewer_id != round.setter_id
  require every guesser in round.guessers { guesser.id != viewer_id }
  claim round.seen_by(viewer_id).clues == Clues { red: none, gold: none, blue: none }
}

pub proof fn answers_stay_hidden(round: Round, viewer_id: Text) {
  claim every seen in round.seen_by(viewer_id).guessers {
    seen.id == viewer_id
      or ((seen.first.answer is none or not round.awaits_a_first_guess())
        and (seen.second.answer is none or not round.awaits_a_second_guess()))
  }
}

// Until the last guess, a player would see just the same if the word were any other. So nothing
// tells them what it is, or whether a guess was right.
pub proof fn word_stays_hidden(round: Round, other: Round, viewer_id: Text) {
  require round.awaits_a_second_guess() and viewer_id != round.setter_id
  require other.setter_id == round.setter_id and identical(other.guessers, round.guessers)
  require other.is_called_off == round.is_called_off
  require every ring: Ring { other.puzzle.clue(ring) == round.puzzle.clue(ring) }
  claim other.seen_by(viewer_id) == round.seen_by(viewer_id)
}

// Hiding everything would pass the proofs above.
pub proof fn all_see_the_third_clue(round: Round, viewer_id: Text) {
  require not round.awaits_a_first_guess()
  claim round.seen_by(viewer_id).clues
    == Clues { red: round.puzzle.red, gold: round.puzzle.gold, blue: round.puzzle.blue }
}
