// The tests behind `State.rules`, which says each one in words. state.tests breaks each on purpose.
part of state

fn games_start_alone(before: State, after: State, user_id: Str) -> Bool {
  after.games.all_changes(before.games, (_, was, now) => {
    was is not none or now?.player_ids == [user_id]
  })
}

fn games_stay_over(before: State, after: State) -> Bool {
  after.games.all_old_rows(before.games, was => not was.is_over)
}

fn only_host_runs_game(before: State, after: State, user_id: Str) -> Bool {
  after.games.all_changes(before.games, (_, old_game, new_game) => {
    was = old_game else return true
    was.host_id == user_id or (new_game is some(now) and now.differs_only_by(was, user_id))
  })
}

fn only_own_puzzle(before: State, after: State, user_id: Str) -> Bool {
  after.puzzles.all_changes(before.puzzles, ((game_id, writer_id), _, now) => {
    if now is some(stored) {
      writer_id == user_id and stored.owner == writer_id
    } else {
      writer_id == user_id or before.is_host(game_id, user_id)
    }
  })
}

fn only_host_deals(before: State, after: State, user_id: Str) -> Bool {
  after.rounds.all_changes(before.rounds, ((game_id, _), was, now) => {
    was is not none
      or (before.is_host(game_id, user_id) and now is some(stored) and opened(stored).is_unplayed())
  })
}

fn deals_stand(before: State, after: State) -> Bool {
  all_moves(before, after, (_, was, now) => now.keeps_deal_of(was))
}

fn only_latest_changes(before: State, after: State) -> Bool {
  after.rounds.all_changes(before.rounds, ((game_id, number), _, _) => {
    number >= before.round_count(game_id) and before.games.get(game_id)?.is_over == false
  })
}

fn guesses_stay_locked(before: State, after: State) -> Bool {
  all_moves(before, after, (_, was, now) => now.keeps_guesses_of(was))
}

fn guesses_come_in_order(before: State, after: State) -> Bool {
  all_moves(before, after, (_, was, now) => now.waited_for_first_guesses(was))
}

fn only_own_guess(before: State, after: State, user_id: Str) -> Bool {
  all_moves(before, after, (game_id, was, now) => {
    now.has_only_guesses_by(was, user_id)
      or (before.is_host(game_id, user_id) and now.has_only_skips_since(was))
  })
}

fn only_host_decides(before: State, after: State, user_id: Str) -> Bool {
  all_moves(before, after, (game_id, was, now) => {
    before.is_host(game_id, user_id) or now.decides_nothing_since(was)
  })
}

fn rulings_wait(before: State, after: State) -> Bool {
  all_moves(before, after, (_, was, now) => now.waited_to_rule(was))
}

fn rulings_are_only_settled(before: State, after: State) -> Bool {
  all_moves(before, after, (_, was, now) => now.only_settles_rulings_of(was))
}

fn called_off_in_time(before: State, after: State) -> Bool {
  all_moves(before, after, (_, was, now) => now.was_called_off_in_time(was))
}

fn called_off_rounds_stay(before: State, after: State) -> Bool {
  all_moves(before, after, (_, was, now) => not was.is_called_off or now == was)
}

// Tests each round that was edited, with its game's id. A round that was removed fails.
fn all_moves(before: State, after: State, rule: fn(Str, Round, Round) -> Bool) -> Bool {
  after.rounds.all_changes(before.rounds, ((game_id, _), old_row, new_row) => {
    was = old_row else return true
    now = new_row else return false
    rule(game_id, opened(was), opened(now))
  })
}

fn opened(stored: Private<Round>) -> Round {
  stored.read(private_rows.read_as(stored.owner)) else never
}

fn State.is_host(self, game_id: Str, user_id: Str) -> Bool {
  @games.get(game_id)?.host_id == user_id
}
