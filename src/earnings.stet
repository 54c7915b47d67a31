// What a round earns each player, as NOTES.md gives it, and the proof that every Sight shows that.
// The standings' claims add these up.
part of round

pub spec fn Round.is_solved_by(self, player_id: Str, attempt: Attempt) -> Bool {
  @is_settled() and any guesser in @guessers {
    guesser.id == player_id
      and @is_right(if attempt is :first { guesser.first } else { guesser.second })
  }
}

pub spec fn Round.is_won_by(self, player_id: Str) -> Bool {
  @is_settled()
    and @setter_id == player_id
    and (every guesser in @guessers { not @is_right(guesser.first) })
    and @guessers.count(it => @is_right(it.second)) * 2 > @guessers.size
}

spec fn Round.is_settled(self) -> Bool {
  not @is_called_off
    and not @spec_awaits_a_first_guess()
    and not @spec_awaits_a_second_guess()
    and every _, verdict in @rulings { verdict is not :owed }
}

pub spec fn Sight.shows_earnings_of(self, round: Round) -> Bool {
  is_scored = @progress.stage is :scored
  is_won = round.is_won_by(round.setter_id)
  is_scored == round.is_settled()
    and @progress.setter_id == round.setter_id
    and (@outcome?.setter_points else 0) == (if is_won { 5 } else { 0 })
    and @guessers.size == round.guessers.size
    and every i, seen in @guessers {
      early = round.is_solved_by(seen.id, :first)
      late = round.is_solved_by(seen.id, :second)
      seen.id == round.guessers[i].id
        and (is_scored and seen.first.mark == :right) == early
        and (is_scored and seen.second.mark == :right) == late
        and seen.points == (if early { 3 } else { 0 }) + (if late { 2 } else { 0 })
    }
}

pub proof fn everyone_sees_the_earnings(round: Round, viewer_id: Str) {
  claim round.seen_by(viewer_id).shows_earnings_of(round)
}
