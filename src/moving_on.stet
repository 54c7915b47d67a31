// What any player can do about a round once its time is up.
part of round

// Skips everyone who is still awaited, or calls the round off if that would leave a pair untried.
// The caller says which guess it means, so a late press can't land on the next.
pub fn Round.move_on(edit self, attempt: Attempt, now: Moment) {
  claim succeeds == (old self).may_move_on(attempt, now)
  claim if succeeds { @is_called_off == (old self).store_has_an_untried_pair() }
  claim if succeeds and not @is_called_off { @are_locked(attempt) }
  claim if succeeds and @are_locked(:second) { @are_the_near_guesses(@rulings) }
  claim if succeeds { @is_moved_on_from(old self, now) }

  @check_not_called_off()
  if @open_attempt() != attempt { fail calls.invalid("The round has already moved on.") }
  timer = @timer else fail calls.invalid("This round has no clock, so only the host can skip.")
  if now < timer.ends_at { fail calls.invalid("The time isn't up yet.") }

  if not @is_every_pair_tried() {
    @is_called_off = true
    return
  }

  @guessers = @guessers.map(it => match attempt {
    :first => Guesser { ..it, first: some(it.first else :skipped) }
    :second => Guesser { ..it, second: some(it.second else :skipped) }
  })

  @begin_step_after(attempt, now)
}

spec fn Round.may_move_on(self, attempt: Attempt, now: Moment) -> Bool {
  @is_out_of_time(now) and (attempt is :first) == @spec_awaits_a_first_guess()
}

// All that the proofs of `State.rules` need to know of a "Move on".
pub spec fn Round.is_moved_on_from(self, was: Round, now: Moment) -> Bool {
  was.is_out_of_time(now)
    and @keeps_deal_of(was)
    and @keeps_guesses_of(was)
    and @keeps_time_of(was, now)
    and @has_only_skips_since(was)
    and @waited_for_first_guesses(was)
    and @waited_to_rule(was)
    and @was_called_off_in_time(was)
    and (@decides_nothing_since(was) or @is_called_off_for_untried_pair(was))
}

// Whether each pair has had a first guess or a pass.
fn Round.is_every_pair_tried(self) -> Bool {
  Ring.all.all(ring => @guessers.any(it => it.covers(ring) and it.first is not none))
}

// The harm would be a third clue that's given away while some pair has had no try. However a round
// got there, whoever is shown their missing clue, each pair has had a guess or a pass.
pub proof fn third_clue_waits_for_every_pair(round: Round, viewer: Guesser, missing: Ring) {
  require round.guessers.has(viewer)
  require round.seen_by(viewer.id).clues.get(viewer.missing) is not none
  claim any guesser in round.guessers {
    guesser.missing == missing and guesser.first is some(:word(_) | :passed)
  }
}
