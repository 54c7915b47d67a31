// Proofs that a Sight keeps the round's secrets. They don't use the helpers that make one, so that
// a slip there can't change what's claimed here.
part of round

pub proof fn missing_clue_stays_hidden(round: Round, guesser: Guesser) {
  require round.spec_awaits_a_first_guess() and round.guessers.has(guesser)
  claim round.seen_by(guesser.id).clues.get(guesser.missing) is none
}

pub proof fn onlooker_sees_no_clue(round: Round, viewer_id: Text) {
  require round.spec_awaits_a_first_guess() and viewer_id != round.setter_id
  require every guesser in round.guessers { guesser.id != viewer_id }
  claim round.seen_by(viewer_id).clues == Clues { red: none, gold: none, blue: none }
}

pub proof fn answers_stay_hidden(round: Round, viewer_id: Text) {
  claim every seen in round.seen_by(viewer_id).guessers {
    seen.id == viewer_id
      or ((seen.first.answer is none or not round.spec_awaits_a_first_guess())
        and (seen.second.answer is none or not round.spec_awaits_a_second_guess()))
  }
}

// Until the last guess, a player would see just the same if the word were any other. So nothing
// tells them what it is, or whether a guess was right.
pub proof fn word_stays_hidden(round: Round, other: Round, viewer_id: Text) {
  require round.spec_awaits_a_second_guess() and viewer_id != round.setter_id
  require other.setter_id == round.setter_id and identical(other.guessers, round.guessers)
  require other.is_called_off == round.is_called_off and other.timer == round.timer
  require every ring: Ring { other.puzzle.clue(ring) == round.puzzle.clue(ring) }
  claim other.seen_by(viewer_id) == round.seen_by(viewer_id)

  secrets_change_no_sight(round, other, viewer_id)
}

// Whether two rounds differ only in what this player mustn't know yet: the word, a clue that isn't
// in their pair, and what the others have said. Who has answered is no secret, and nor is a skip
// or the clock.
pub spec fn Round.differs_only_in_secrets(self, other: Round, viewer_id: Str) -> Bool {
  is_setter = viewer_id == @setter_id
  @spec_awaits_a_second_guess()
    and other.setter_id == @setter_id
    and other.is_called_off == @is_called_off
    and other.timer == @timer
    and (other.puzzle.word == @puzzle.word or not is_setter)
    and (other.puzzle.red == @puzzle.red or @hides_clue(viewer_id, :red))
    and (other.puzzle.gold == @puzzle.gold or @hides_clue(viewer_id, :gold))
    and (other.puzzle.blue == @puzzle.blue or @hides_clue(viewer_id, :blue))
    and other.guessers.size == @guessers.size
    and every i, a in @guessers {
      b = other.guessers[i]
      a.id == b.id
        and a.missing == b.missing
        and (a.first is none) == (b.first is none)
        and (a.first == :skipped) == (b.first == :skipped)
        and (a.second is none) == (b.second is none)
        and (a.first == b.first or (a.id != viewer_id and @spec_awaits_a_first_guess()))
        and (a.second == b.second or a.id != viewer_id)
    }
}

spec fn Round.hides_clue(self, viewer_id: Str, ring: Ring) -> Bool {
  @spec_awaits_a_first_guess()
    and viewer_id != @setter_id
    and every guesser in @guessers { guesser.id != viewer_id or guesser.missing == ring }
}

// So no secret gets out through another field, a count or an order.
pub proof fn secrets_change_no_sight(round: Round, other: Round, viewer_id: Str) {
  require round.differs_only_in_secrets(other, viewer_id)
  claim identical(other.seen_by(viewer_id), round.seen_by(viewer_id))

  secrets_change_no_progress(round, other, viewer_id)
  prove not round.are_locked(:second) and not other.are_locked(:second)
  prove other.are_locked(:first) == round.are_locked(:first)
  prove every ring: Ring {
    other.clue_for(viewer_id, ring) == round.clue_for(viewer_id, ring)
  }

  prove every i, guesser in round.guessers {
    other.guess_for(viewer_id, other.guessers[i], :first)
        == round.guess_for(viewer_id, guesser, :first)
      and other.guess_for(viewer_id, other.guessers[i], :second)
        == round.guess_for(viewer_id, guesser, :second)
      and other.guesser_points(other.guessers[i]) == round.guesser_points(guesser)
  }
}

pub proof fn secrets_change_no_progress(round: Round, other: Round, viewer_id: Str) {
  require round.differs_only_in_secrets(other, viewer_id)
  claim identical(other.progress(), round.progress())

  prove other.stage() == round.stage()
  prove every id: Text { other.awaits(id) == round.awaits(id) }
  prove every id: Text { other.can_skip(id) == round.can_skip(id) }
  prove other.guesser_ids() == round.guesser_ids()
}

// Hiding everything would pass the proofs above.
pub proof fn own_pair_is_shown(round: Round, guesser: Guesser, ring: Ring) {
  require round.guessers.has(guesser) and ring != guesser.missing
  claim round.seen_by(guesser.id).clues.get(ring) == match ring {
    :red => round.puzzle.red
    :gold => round.puzzle.gold
    :blue => round.puzzle.blue
  }
}

pub proof fn all_see_the_third_clue(round: Round, viewer_id: Text) {
  require not round.spec_awaits_a_first_guess()
  claim round.seen_by(viewer_id).clues
    == Clues { red: round.puzzle.red, gold: round.puzzle.gold, blue: round.puzzle.blue }
}
