// The tests behind `State.rules`, which says each one in words, under the same headings.
// state.tests breaks each on purpose. `was` is a row before the change, and `changed` is after it.
part of state

// ## Starting a game

fn games_start_alone(before: State, after: State, user_id: Str) -> Bool {
  after.games.all_changes(before.games, (_, was, changed) => {
    was is not none or changed?.player_ids == [user_id]
  })
}

fn starts_are_limited(before: State, after: State, user_id: Str, now: Moment) -> Bool {
  added = after.games.size() - before.games.size()
  if added <= 0 { return true }
  (earlier, starts) = (before.starts_by(user_id), after.starts_by(user_id))
  starts.count(at => at == now) == earlier.count(at => at == now) + added
    and starts.count(at => now - at <= 24h) <= max_daily_starts
}

fn starts_are_kept(before: State, after: State, now: Moment) -> Bool {
  after.starts.all_changes(before.starts, (user_id, _, _) => {
    (earlier, starts) = (before.starts_by(user_id), after.starts_by(user_id))
    earlier.all(
      at => now - at > 24h or starts.count(it => it == at) >= earlier.count(it => it == at)
    )
  })
}

// ## Hosting

// Who is sitting out, who is hosting and the question to the host have rules of their own.
fn only_host_runs_game(before: State, after: State, user_id: Str) -> Bool {
  after.games.all_changes(before.games, (_, old_game, new_game) => {
    was = old_game else return true
    if was.host_id == user_id { return true }
    changed = new_game else return false
    have_same_settings(was, changed) and have_same_other_players(was, changed, user_id)
  })
}

fn have_same_settings(a: Game, b: Game) -> Bool {
  (a.title, a.code, a.is_over, a.guess_time) == (b.title, b.code, b.is_over, b.guess_time)
}

fn have_same_other_players(a: Game, b: Game, user_id: Str) -> Bool {
  a.player_ids.all(id => id == user_id or b.player_ids.has(id))
    and b.player_ids.all(id => id == user_id or a.player_ids.has(id))
}

fn takeovers_wait(before: State, after: State, user_id: Str, now: Moment) -> Bool {
  all_game_edits(before, after, (_, was, changed) => {
    if changed.host_id == was.host_id or was.host_id == user_id { return true }
    changed.host_id == user_id
      and was.player_ids.has(user_id)
      and was.takeover_at is some(due)
      and now >= due
  })
}

fn questions_get_whole_wait(before: State, after: State, user_id: Str, now: Moment) -> Bool {
  after.games.all_changes(before.games, (_, old_game, new_game) => {
    due = new_game?.takeover_at else return true
    was = old_game else return false
    if was.takeover_at is some(fixed) { return due == fixed }
    was.player_ids.has(user_id)
      and was.host_id != user_id
      and due == now + host_wait(was.guess_time)
  })
}

// This is written out, so that a slip in working it out in hosting.stet is caught here.
table host_wait(guess_time: GuessTime) -> Duration {
  :one_minute or :two_minutes or :five_minutes => 5m
  :one_hour                                    => 1h
  :one_day or :no_clock                        => 24h
}

// A new host would otherwise be taken over from with no wait of their own.
fn questions_end_with_host(before: State, after: State, user_id: Str) -> Bool {
  all_game_edits(before, after, (_, was, changed) => {
    if changed.host_id != was.host_id { return changed.takeover_at is none }
    was.takeover_at is none or changed.takeover_at is not none or was.host_id == user_id
  })
}

// ## Ending a game

// A host could otherwise get rid of a round in play, or of a result.
fn games_are_kept(before: State, after: State) -> Bool {
  after.games.all_changes(before.games, (_, _, changed) => changed is not none)
}

fn games_end_between_rounds(before: State, after: State) -> Bool {
  after.games.all_changes(before.games, (game_id, _, changed) => {
    changed?.is_over != true or after.is_between_rounds(game_id)
  })
}

fn games_stay_over(before: State, after: State) -> Bool {
  after.games.all_old_rows(before.games, was => not was.is_over)
}

// ## Seats and sitting out

fn players_seat_themselves(before: State, after: State, user_id: Str) -> Bool {
  after.games.all_changes(before.games, (game_id, _, changed) => {
    seats = changed?.player_ids else return true
    seats.all(id => id == user_id or before.is_player(game_id, id))
  })
}

fn one_seat_each(before: State, after: State) -> Bool {
  after.games.all_changes(before.games, (_, was, changed) => {
    seats = changed?.player_ids else return true
    seats.all(id => seats_of(changed, id) <= max(1, seats_of(was, id)))
  })
}

fn seats_of(game: Game?, player_id: Str) -> Int {
  if game is some(saved) { saved.player_ids.count(id => id == player_id) } else { 0 }
}

fn only_sat_out_fairly(before: State, after: State, user_id: Str, now: Moment) -> Bool {
  all_game_edits(before, after, (game_id, was, changed) => {
    changed.sitting_out_ids.all(id => {
      was.sitting_out_ids.has(id)
        or id == user_id
        or was.host_id == user_id
        or (id == was.host_id and changed.host_id == user_id)
        or (was.player_ids.has(user_id) and before.is_overdue(game_id, id, now))
    })
  })
}

fn State.is_overdue(self, game_id: Str, player_id: Str, now: Moment) -> Bool {
  last = @rounds.get((game_id, @round_count(game_id))) else return false
  opened(last).is_out_of_time(now) and opened(last).is_held_up_by(player_id)
}

fn players_bring_themselves_back(before: State, after: State, user_id: Str) -> Bool {
  all_game_edits(before, after, (_, was, changed) => {
    was.sitting_out_ids.all(id => id == user_id or not is_in(changed, id))
  })
}

// ## Names

fn players_are_named(before: State, after: State) -> Bool {
  after.games.all_changes(before.games, (game_id, _, changed) => {
    seats = changed?.player_ids else return true
    seats.all(id => before.is_player(game_id, id) or after.game_names.has((game_id, id)))
  })
}

fn game_names_stay(before: State, after: State) -> Bool {
  after.game_names.all_old_rows(before.game_names, _ => false)
}

fn game_names_differ(before: State, after: State) -> Bool {
  after.game_names.all_changes(before.game_names, ((game_id, _), _, changed) => {
    name = changed else return true
    after.game_names.count_by(it => it.name, (game_id, name_text.key(name))) <= 1
  })
}

// ## Puzzles

fn only_own_puzzle(before: State, after: State, user_id: Str) -> Bool {
  after.puzzles.all_changes(before.puzzles, ((game_id, writer_id), _, changed) => {
    if changed is some(stored) {
      writer_id == user_id and stored.owner == writer_id
    } else {
      writer_id == user_id or before.is_host(game_id, user_id)
    }
  })
}

// ## Deals

fn only_host_deals(before: State, after: State, user_id: Str) -> Bool {
  all_deals(before, after, (game_id, _, dealt) => {
    before.is_host(game_id, user_id) and dealt.is_unplayed()
  })
}

fn deals_use_up_puzzle(before: State, after: State) -> Bool {
  all_deals(before, after, (game_id, _, dealt) => {
    waiting = before.puzzles.get((game_id, dealt.setter_id)) else return false
    dealt.is_dealt_from(opened(waiting)) and not after.puzzles.has((game_id, dealt.setter_id))
  })
}

// Round's own claims add that nobody is in it twice, as setter or guesser.
fn deals_take_everyone(before: State, after: State) -> Bool {
  all_deals(before, after, (game_id, _, dealt) => {
    game = before.games.get(game_id) else return false
    guesser_ids = dealt.guesser_ids()
    is_in(game, dealt.setter_id)
      and guesser_ids.all(id => is_in(game, id))
      and game.player_ids.all(
        id => id == dealt.setter_id or guesser_ids.has(id) or not is_in(game, id)
      )
  })
}

fn deals_come_in_order(before: State, after: State) -> Bool {
  all_deals(before, after, (game_id, number, _) => {
    number == before.round_count(game_id) + 1 and before.is_between_rounds(game_id)
  })
}

fn deals_are_limited(before: State, after: State) -> Bool {
  all_deals(before, after, (_, number, _) => number <= max_rounds)
}

fn deals_stand(before: State, after: State) -> Bool {
  all_moves(before, after, (_, was, changed) => changed.keeps_deal_of(was))
}

// ## The clock

fn deals_start_the_clock(before: State, after: State, now: Moment) -> Bool {
  all_deals(before, after, (game_id, _, dealt) => {
    game = before.games.get(game_id) else return false
    length = game.guess_time.length else return dealt.timer is none
    dealt.timer is some(timer) and timer.length == length and timer.ends_at == now + length
  })
}

fn clocks_stand(before: State, after: State, now: Moment) -> Bool {
  all_moves(before, after, (_, was, changed) => changed.keeps_time_of(was, now))
}

// ## Any change to a round

fn only_latest_changes(before: State, after: State) -> Bool {
  after.rounds.all_changes(before.rounds, ((game_id, number), _, _) => {
    number >= before.round_count(game_id) and before.games.get(game_id)?.is_over == false
  })
}

// Someone who has left or been removed is still among their last round's guessers.
fn only_players_play(before: State, after: State, user_id: Str) -> Bool {
  after.puzzles.all_changes(
    before.puzzles,
    ((game_id, _), _, _) => before.is_player(game_id, user_id),
  )
    and after.rounds.all_changes(
      before.rounds,
      ((game_id, _), _, _) => before.is_player(game_id, user_id),
    )
}

fn rounds_belong_to_game(before: State, after: State) -> Bool {
  after.rounds.all_changes(before.rounds, ((game_id, _), _, changed) => changed?.owner == game_id)
}

// ## Guesses and skips

fn guesses_stay_locked(before: State, after: State) -> Bool {
  all_moves(before, after, (_, was, changed) => changed.keeps_guesses_of(was))
}

fn guesses_come_in_order(before: State, after: State) -> Bool {
  all_moves(before, after, (_, was, changed) => changed.waited_for_first_guesses(was))
}

fn only_own_guess(before: State, after: State, user_id: Str, now: Moment) -> Bool {
  all_moves(before, after, (game_id, was, changed) => {
    may_skip = before.is_host(game_id, user_id) or was.is_out_of_time(now)
    changed.has_only_guesses_by(was, user_id) or (may_skip and changed.has_only_skips_since(was))
  })
}

// ## Rulings and calling off

fn only_host_decides(before: State, after: State, user_id: Str, now: Moment) -> Bool {
  all_moves(before, after, (game_id, was, changed) => {
    before.is_host(game_id, user_id)
      or changed.decides_nothing_since(was)
      or (was.is_out_of_time(now) and changed.is_called_off_for_untried_pair(was))
  })
}

fn rulings_wait(before: State, after: State) -> Bool {
  all_moves(before, after, (_, was, changed) => changed.waited_to_rule(was))
}

fn rulings_are_only_settled(before: State, after: State) -> Bool {
  all_moves(before, after, (_, was, changed) => changed.only_settles_rulings_of(was))
}

fn editions_stand(before: State, after: State) -> Bool {
  all_moves(before, after, (_, was, changed) => changed.keeps_edition_of(was))
}

fn called_off_in_time(before: State, after: State) -> Bool {
  all_moves(before, after, (_, was, changed) => changed.was_called_off_in_time(was))
}

fn called_off_rounds_stay(before: State, after: State) -> Bool {
  all_moves(before, after, (_, was, changed) => not was.is_called_off or changed == was)
}

// ## What several rules use

// Tests each game that was edited, with its id.
fn all_game_edits(before: State, after: State, rule: fn(Str, Game, Game) -> Bool) -> Bool {
  after.games.all_changes(before.games, (game_id, old_game, new_game) => {
    was = old_game else return true
    changed = new_game else return true
    rule(game_id, was, changed)
  })
}

// Tests each round that was edited, with its game's id. A round that was removed fails.
fn all_moves(before: State, after: State, rule: fn(Str, Round, Round) -> Bool) -> Bool {
  after.rounds.all_changes(before.rounds, ((game_id, _), old_row, new_row) => {
    was = old_row else return true
    changed = new_row else return false
    rule(game_id, opened(was), opened(changed))
  })
}

// Tests each round that was added, with its game's id and its number.
fn all_deals(before: State, after: State, rule: fn(Str, Int, Round) -> Bool) -> Bool {
  after.rounds.all_changes(before.rounds, ((game_id, number), was, changed) => {
    was is not none or (changed is some(stored) and rule(game_id, number, opened(stored)))
  })
}

fn State.is_between_rounds(self, game_id: Str) -> Bool {
  count = @round_count(game_id)
  count == 0 or (@rounds.get((game_id, count)) is some(last) and opened(last).waits_for_nobody())
}

fn opened<T: Copy>(stored: Private<T>) -> T {
  stored.read(private_rows.read_as(stored.owner)) else never
}

fn is_in(game: Game, player_id: Str) -> Bool {
  game.player_ids.has(player_id) and not game.sitting_out_ids.has(player_id)
}

fn State.is_host(self, game_id: Str, user_id: Str) -> Bool {
  @games.get(game_id)?.host_id == user_id
}

fn State.is_player(self, game_id: Str, user_id: Str) -> Bool {
  @games.get(game_id) is some(game) and game.player_ids.has(user_id)
}
