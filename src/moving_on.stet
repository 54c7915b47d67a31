// What any player can do about a round once its time is up.
part of round

// Skips everyone who is still awaited, or calls the round off if that would leave a pair untried.
// Returns their ids. The caller says which guess it means, so a late press can't land on the next.
pub fn Round.move_on(edit self, attempt: Attempt, now: Moment) -> List<Text> {
  spec was = old self
  spec is_open = if attempt is :first {
    was.awaits_a_first_guess()
  } else {
    was.awaits_a_second_guess() and not was.awaits_a_first_guess()
  }

  claim succeeds == (is_open and was.is_out_of_time(now))
  claim if succeeds {
    every id: Text { result.has(id) == was.is_held_up_by(id) }
  }

  claim if succeeds { @is_called_off == was.has_untried_pair() }
  claim if succeeds and not @is_called_off { @are_locked(attempt) }
  claim if succeeds and @are_locked(:second) { @are_the_near_guesses(@rulings) }
  claim @keeps_deal_of(was) and @keeps_guesses_of(was) and @has_only_skips_since(was)
  claim @waited_for_first_guesses(was) and @keeps_time_of(was, now)

  @check_not_called_off()
  if @open_attempt() != attempt { fail calls.invalid("The round has already moved on.") }
  timer = @timer else fail calls.invalid("This round has no clock, so only the host can skip.")
  if now < timer.ends_at { fail calls.invalid("The time isn't up yet.") }

  awaited_ids = @guesser_ids().filter(id => @awaits(id))
  if not @is_every_pair_tried() {
    @is_called_off = true
    return awaited_ids
  }

  @guessers = @guessers.map(it => match attempt {
    :first => Guesser { ..it, first: some(it.first else :skipped) }
    :second => Guesser { ..it, second: some(it.second else :skipped) }
  })

  @begin_step_after(attempt, now)
  awaited_ids
}

fn Round.is_every_pair_tried(self) -> Bool {
  Ring.all.all(ring => @guessers.any(it => it.tries(ring) and it.first is not none))
}

// The harm would be a third clue that's given away while some pair has had no try. However a round
// got there, whoever is shown their missing clue, each pair has had a guess or a pass.
pub proof fn third_clue_waits_for_every_pair(round: Round, viewer: Guesser, missing: Ring) {
  require round.guessers.has(viewer)
  require round.seen_by(viewer.id).clues.get(viewer.missing) is not none
  claim any guesser in round.guessers {
    guesser.missing == missing and guesser.first is some(:word(_) | :passed)
  }
}
