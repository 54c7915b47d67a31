// The rules that every change to the saved data has to keep, whichever mutation makes it.
// state.tests breaks each of them on purpose.
part of state

fn check_games(before: State, after: State, edit tx: saved_state.Tx) {
  starts_alone = after.games.all_changes(before.games, (_, was, now) => {
    was is not none or now?.player_ids == [tx.user_id]
  })

  tx.guard_rule("whoever starts a game is its host and its only player", starts_alone)

  stays_over = after.games.all_old_rows(before.games, was => not was.is_over)
  tx.guard_rule("a game that has ended never changes", stays_over)

  only_host_runs_it = after.games.all_changes(before.games, (_, old_game, new_game) => {
    was = old_game else return true
    was.host_id == tx.user_id or (new_game is some(now) and now.differs_only_by(was, tx.user_id))
  })

  tx.guard_rule(
    "only the host changes a game, apart from someone joining or leaving",
    only_host_runs_it,
  )
}

fn check_puzzles(before: State, after: State, edit tx: saved_state.Tx) {
  only_own_puzzle = after.puzzles.all_changes(before.puzzles, ((game_id, writer_id), _, now) => {
    if now is some(stored) {
      writer_id == tx.user_id and stored.owner == writer_id
    } else {
      writer_id == tx.user_id or before.is_host(game_id, tx.user_id)
    }
  })

  tx.guard_rule(
    "only its writer changes a puzzle, and only they or the host take it away",
    only_own_puzzle,
  )
}

fn check_deals(before: State, after: State, edit tx: saved_state.Tx) {
  only_host_deals = after.rounds.all_changes(before.rounds, ((game_id, _), was, now) => {
    was is not none
      or (before.is_host(game_id, tx.user_id)
        and now is some(stored)
        and opened(stored).is_unplayed())
  })

  tx.guard_rule("only the host deals, and a round begins with no guesses", only_host_deals)

  keeps_deal = all_moves(before, after, (_, was, now) => now.keeps_deal_of(was))
  tx.guard_rule("a round keeps its word, its clues and who has which pair", keeps_deal)

  only_latest = after.rounds.all_changes(before.rounds, ((game_id, number), _, _) => {
    number >= before.round_count(game_id) and before.games.get(game_id)?.is_over == false
  })

  tx.guard_rule("a round is final once the next is dealt or the game has ended", only_latest)
}

fn check_moves(before: State, after: State, edit tx: saved_state.Tx) {
  stays_locked = all_moves(before, after, (_, was, now) => now.keeps_guesses_of(was))
  tx.guard_rule("a locked guess never changes", stays_locked)

  in_order = all_moves(before, after, (_, was, now) => now.waited_for_first_guesses(was))
  tx.guard_rule("second guesses wait for all the first ones", in_order)

  only_own_guess = all_moves(before, after, (game_id, was, now) => {
    now.has_only_guesses_by(was, tx.user_id, before.is_host(game_id, tx.user_id))
  })

  tx.guard_rule("nobody guesses for someone else, and only the host skips them", only_own_guess)

  only_host_decides = all_moves(before, after, (game_id, was, now) => {
    before.is_host(game_id, tx.user_id) or now.decides_nothing_since(was)
  })

  tx.guard_rule("only the host rules on a spelling or calls a round off", only_host_decides)
}

// Tests each round that was edited, with its game's id. A round that was removed fails.
fn all_moves(before: State, after: State, rule: fn(Str, Round, Round) -> Bool) -> Bool {
  after.rounds.all_changes(before.rounds, ((game_id, _), old_row, new_row) => {
    was = old_row else return true
    now = new_row else return false
    rule(game_id, opened(was), opened(now))
  })
}

fn opened(stored: Private<Round>) -> Round {
  stored.read(private_rows.read_as(stored.owner)) else never
}

fn State.is_host(self, game_id: Str, user_id: Str) -> Bool {
  @games.get(game_id)?.host_id == user_id
}
