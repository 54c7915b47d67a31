// What `State.rules` asks of a saved round. The moves claim these too, which is how the rules are
// proved. They don't use the code that makes the moves, so that a slip there is caught here.
part of round

// ## How far a round has got

pub fn Round.is_unplayed(self) -> Bool {
  not @is_called_off
    and @rulings.is_empty()
    and @guessers.all(it => it.first is none and it.second is none)
}

pub fn Round.is_dealt_from(self, waiting: Puzzle) -> Bool { @puzzle == waiting }

// The store's own version of `are_locked(:first)`.
fn Round.store_has_every_first_guess(self) -> Bool {
  claim result != @spec_awaits_a_first_guess()

  @guessers.all(it => it.first is not none)
}

// The store's own version of `are_locked(:second)`. The word is out once this is true.
fn Round.store_has_every_guess(self) -> Bool {
  claim result == (not @spec_awaits_a_first_guess() and not @spec_awaits_a_second_guess())

  @guessers.all(it => it.first is not none and it.second is not none)
}

// The store's own version of `Progress.is_finished`.
pub fn Round.waits_for_nobody(self) -> Bool {
  @is_called_off
    or (@store_has_every_guess() and @rulings.all((_, verdict) => verdict is not :owed))
}

pub fn Round.is_out_of_time(self, now: Moment) -> Bool {
  not @is_called_off
    and not @store_has_every_guess()
    and @timer is some(timer)
    and now >= timer.ends_at
}

// The store's own version of `awaits`, for a round that isn't called off.
pub fn Round.is_held_up_by(self, player_id: Str) -> Bool {
  are_firsts_in = @store_has_every_first_guess()
  @guessers.any(
    it => it.id == player_id and (it.first is none or (are_firsts_in and it.second is none))
  )
}

// The store's own version of `not is_every_pair_tried()`.
fn Round.store_has_an_untried_pair(self) -> Bool {
  not (@store_has_a_try_at(:red) and @store_has_a_try_at(:gold) and @store_has_a_try_at(:blue))
}

fn Round.store_has_a_try_at(self, missing: Ring) -> Bool {
  @guessers.any(it => it.missing == missing and it.first is some(:word(_) | :passed))
}

// ## How it may differ from what it was

pub fn Round.keeps_deal_of(self, earlier: Round) -> Bool {
  @setter_id == earlier.setter_id
    and @puzzle == earlier.puzzle
    and @all_guessers_since(
      earlier,
      (was, changed) => changed.id == was.id and changed.missing == was.missing,
    )
}

// The time starts again, in full, as the first guesses are shown. Nothing else moves it.
pub fn Round.keeps_time_of(self, earlier: Round, now: Moment) -> Bool {
  was = earlier.timer else return @timer is none
  are_just_shown = not earlier.store_has_every_first_guess() and @store_has_every_first_guess()
  @timer == Timer { ..was, ends_at: if are_just_shown { now + was.length } else { was.ends_at } }
}

pub fn Round.keeps_guesses_of(self, earlier: Round) -> Bool {
  @all_guessers_since(earlier, (was, changed) => {
    (was.first is none or changed.first == was.first)
      and (was.second is none or changed.second == was.second)
  })
}

pub fn Round.waited_for_first_guesses(self, earlier: Round) -> Bool {
  earlier.guessers.all(it => it.first is not none)
    or @all_guessers_since(earlier, (was, changed) => changed.second == was.second)
}

// A skip isn't a guess, even if it's the user's own.
pub fn Round.has_only_guesses_by(self, earlier: Round, user_id: Str) -> Bool {
  @all_guessers_since(earlier, (was, changed) => {
    (changed.first == was.first or (changed.id == user_id and changed.first != :skipped))
      and (changed.second == was.second or (changed.id == user_id and changed.second != :skipped))
  })
}

// Whoever skips someone can't put words in their mouth.
pub fn Round.has_only_skips_since(self, earlier: Round) -> Bool {
  @all_guessers_since(earlier, (was, changed) => {
    (changed.first == was.first or changed.first == :skipped)
      and (changed.second == was.second or changed.second == :skipped)
  })
}

// The last guess asks for rulings, but decides none.
pub fn Round.decides_nothing_since(self, earlier: Round) -> Bool {
  @is_called_off == earlier.is_called_off
    and (@rulings == earlier.rulings or @only_asks_for_rulings_since(earlier))
}

pub fn Round.is_called_off_for_untried_pair(self, earlier: Round) -> Bool {
  @is_called_off and earlier.store_has_an_untried_pair() and @rulings == earlier.rulings
}

pub fn Round.waited_to_rule(self, earlier: Round) -> Bool {
  earlier.store_has_every_guess()
    or @rulings == earlier.rulings
    or @only_asks_for_rulings_since(earlier)
}

fn Round.only_asks_for_rulings_since(self, earlier: Round) -> Bool {
  not earlier.store_has_every_guess()
    and @store_has_every_guess()
    and @rulings.all((_, verdict) => verdict is :owed)
}

// Dropping a ruling that's owed would score the round without it, and asking for one again would
// take back points that had been shown.
pub fn Round.only_settles_rulings_of(self, earlier: Round) -> Bool {
  not earlier.store_has_every_guess()
    or (earlier.rulings.all((spelling, _) => @rulings.has(spelling))
      and @rulings.all((spelling, verdict) => {
        verdict is not :owed or earlier.rulings.get(spelling) == :owed
      }))
}

// Judging its guesses again by other spelling rules could take back points that had been shown.
pub fn Round.keeps_edition_of(self, earlier: Round) -> Bool {
  not earlier.store_has_every_guess() or @edition == earlier.edition
}

pub fn Round.was_called_off_in_time(self, earlier: Round) -> Bool {
  not @is_called_off or earlier.is_called_off or not @store_has_every_first_guess()
}

// The harm would be a host who cancels a result that they can see coming. So whenever the rule
// above lets a round be called off, nobody has been shown another's guess, even if they set it.
pub proof fn calling_off_is_blind(round: Round, earlier: Round, viewer_id: Text) {
  require round.is_called_off and not earlier.is_called_off
  require round.was_called_off_in_time(earlier)
  require round.keeps_guesses_of(earlier)
  claim every seen in earlier.seen_by(viewer_id).guessers {
    seen.id == viewer_id or (seen.first.answer is none and seen.second.answer is none)
  }
}

fn Round.all_guessers_since(self, earlier: Round, rule: fn(Guesser, Guesser) -> Bool) -> Bool {
  if @guessers.size != earlier.guessers.size { return false }
  for i, changed in @guessers {
    if not rule(earlier.guessers[i], changed) { return false }
  }

  true
}
