// What the server saves, and the rules that it follows. Rows are held in memory, and each change is
// synced to a log on disk before the reply is sent.
part state_rules

import server/members
import server/private_rows { Private }
import server/saved_state
import server/store
import ../share/guess_time { GuessTime }
import ../share/limits { max_daily_starts, max_rounds }
import ./game { Game }
import ./invite_code
import ./name_text
import ./puzzle { Puzzle }
import ./roles { Role }
import ./round { Round }

// A form shows the message that follows each `where`.
pub type UserName = Text
  where not it.is_blank() and it.char_count() <= 100, "Enter a name of up to 100 characters."

pub data GameIndexes { player: store.Index<Text>, code: store.Index<Text> }

pub GameIndexes is store.Indexes<Text, Game> {
  fn add_keys(edit self, _id: Text, game: Game) {
    claim every key: Text {
      @code.has(key)
        == ((old @code).has(key) or (not game.is_over and key == invite_code.key(game.code)))
    }

    for player_id in game.player_ids { @player.add(player_id) }
    if not game.is_over { @code.add_unique(invite_code.key(game.code)) }
  }
}

pub data GameNameIndexes { name: store.Index<(Text, Text)> }

pub GameNameIndexes is store.Indexes<(Text, Text), Text> {
  fn add_keys(edit self, ids: (Text, Text), name: Text) { @name.add((ids.0, name_text.key(name))) }
}

pub type State {
  // Each account's name, by user id.
  pub names: store.Table<Text, UserName> = store.Table(),
  pub games: store.Table<Text, Game, store.InMemory, GameIndexes> = store.Table(),  // by id

  // By game and user, for everyone who has been in it. Show these to its players, and not account
  // names or email addresses.
  pub game_names: store.Table<(Text, Text), Text, store.InMemory, GameNameIndexes> = store.Table(),

  // When each user started their recent games, by user id.
  pub starts: store.Table<Text, List<Moment>> = store.Table(),

  // The puzzles that haven't been dealt, by game and writer. Each belongs to its writer.
  pub puzzles: store.Table<(Text, Text), Private<Puzzle>> = store.Table(),

  // By game and number, counting from 1. Each belongs to its game.
  pub rounds: store.Table<(Text, Int), Private<Round>> = store.Table(),
}

pub State is store.Tables

pub fn State.starts_by(self, user_id: Str) -> List<Moment> { @starts.get(user_id) else [] }

pub fn State.round_count(self, game_id: Str) -> Int { @rounds.count_under(game_id) }

pub spec fn State.is_latest_code(self, game_id: Str, code: Str) -> Bool {
  @games.row(game_id) is some(game) and invite_code.key(game.code) == invite_code.key(code)
}

// The round that's saved under this number, for claims.
pub spec fn State.round_at(self, game_id: Str, number: Int) -> Round? {
  stored = try @rounds.row((game_id, number))
  stored.read(private_rows.read_as(game_id))
}

// The puzzle that this player has waiting, for claims.
pub spec fn State.puzzle_of(self, game_id: Str, writer_id: Str) -> Puzzle? {
  stored = try @puzzles.row((game_id, writer_id))
  stored.read(private_rows.read_as(writer_id))
}

pub const database = saved_state.Database<State>.new()

// Users sign in with an email address that they've shown is theirs. Their session is in a cookie.
pub const store_options: saved_state.Options = saved_state.Options {
  members: members.Options {
    token_transport: :cookie,
    names: :confirmed_emails,
    // So that an admin who leaves can be removed by another. Any admin can then demote or disable
    // the rest.
    top_role: Role.admin.rank(),
  },
}

pub State is saved_state.Stored {
  keeps_members = true
  keeps_jobs = true
  staff_role = Role.staff.rank()  // The lowest rank for an export that takes `Staff`.

  // This runs after every change, whichever mutation, job or sign-up made it. If a rule is broken,
  // nothing is saved.
  fn rules(before: State, after: State, edit tx: saved_state.Tx) {
    State { names, games: _, game_names: _, starts: _, puzzles: _, rounds: _ } = after

    // ## Starting a game

    kept_games_start_alone = tx.keeps_rule(
      "whoever starts a game is its host and its only player",
      games_start_alone(before, after, tx.user_id),
    )
    proved require kept_games_start_alone

    kept_starts_are_limited = tx.keeps_rule(
      "each new game takes one of its starter's places for the day",
      starts_are_limited(before, after, tx.user_id, tx.now),
    )
    proved require kept_starts_are_limited

    kept_starts_are_kept =
      tx.keeps_rule("nothing frees a place within 24 hours", starts_are_kept(before, after, tx.now))
    proved require kept_starts_are_kept

    // ## Hosting

    kept_only_host_runs_game = tx.keeps_rule(
      "only the host ends a game, or changes its name, its code, its clock or another's seat",
      only_host_runs_game(before, after, tx.user_id),
    )
    proved require kept_only_host_runs_game

    kept_takeovers_wait = tx.keeps_rule(
      "nobody takes over from a host until a question's wait is over",
      takeovers_wait(before, after, tx.user_id, tx.now),
    )
    proved require kept_takeovers_wait

    kept_questions_get_whole_wait = tx.keeps_rule(
      "another player asks for the host, and the whole wait is fixed then",
      questions_get_whole_wait(before, after, tx.user_id, tx.now),
    )
    proved require kept_questions_get_whole_wait

    kept_questions_end_with_host = tx.keeps_rule(
      "a question ends when the host changes, and otherwise only the host ends it",
      questions_end_with_host(before, after, tx.user_id),
    )
    proved require kept_questions_end_with_host

    // ## Ending a game

    kept_games_are_kept = tx.keeps_rule("a game is never deleted", games_are_kept(before, after))
    proved require kept_games_are_kept

    kept_games_end_between_rounds =
      tx.keeps_rule("a game only ends between rounds", games_end_between_rounds(before, after))
    proved require kept_games_end_between_rounds

    kept_games_stay_over =
      tx.keeps_rule("a game that has ended never changes", games_stay_over(before, after))
    proved require kept_games_stay_over

    // ## Seats and sitting out

    kept_players_seat_themselves = tx.keeps_rule(
      "nobody is put in a game by someone else",
      players_seat_themselves(before, after, tx.user_id),
    )
    proved require kept_players_seat_themselves

    kept_one_seat_each =
      tx.keeps_rule("nobody takes a second seat in a game", one_seat_each(before, after))
    proved require kept_one_seat_each

    kept_only_sat_out_fairly = tx.keeps_rule(
      "a player is only sat out by themselves or the host, for running out of time, or in a takeover",
      only_sat_out_fairly(before, after, tx.user_id, tx.now),
    )
    proved require kept_only_sat_out_fairly

    kept_players_bring_themselves_back = tx.keeps_rule(
      "only someone who is sitting out can bring themselves back",
      players_bring_themselves_back(before, after, tx.user_id),
    )
    proved require kept_players_bring_themselves_back

    // ## Names

    only_own_name = names.all_changes(before.names, (member_id, _, _) => member_id == tx.user_id)
    tx.guard_rule(
      "only staff can set someone else's name",
      only_own_name or tx.role >= Role.staff.rank(),
    )

    kept_players_are_named = tx.keeps_rule(
      "whoever takes a seat has a name in that game",
      players_are_named(before, after),
    )
    proved require kept_players_are_named

    kept_game_names_stay =
      tx.keeps_rule("a name in a game is for good", game_names_stay(before, after))
    proved require kept_game_names_stay

    kept_game_names_differ =
      tx.keeps_rule("no two people in a game have the same name", game_names_differ(before, after))
    proved require kept_game_names_differ

    // ## Puzzles

    kept_only_own_puzzle = tx.keeps_rule(
      "only its writer changes a puzzle, and only they or the host take it away",
      only_own_puzzle(before, after, tx.user_id),
    )
    proved require kept_only_own_puzzle

    // ## Deals

    kept_only_host_deals = tx.keeps_rule(
      "only the host deals, and a round begins with no guesses",
      only_host_deals(before, after, tx.user_id),
    )
    proved require kept_only_host_deals

    kept_deals_use_up_puzzle = tx.keeps_rule(
      "a round has the puzzle that its setter had waiting, and uses it up",
      deals_use_up_puzzle(before, after),
    )
    proved require kept_deals_use_up_puzzle

    kept_deals_take_everyone = tx.keeps_rule(
      "a round's setter and guessers are exactly the players who are in",
      deals_take_everyone(before, after),
    )
    proved require kept_deals_take_everyone

    kept_deals_come_in_order = tx.keeps_rule(
      "a round has the next number, and waits for the one before it to finish",
      deals_come_in_order(before, after),
    )
    proved require kept_deals_come_in_order

    kept_deals_are_limited =
      tx.keeps_rule("no round is dealt past a game's limit", deals_are_limited(before, after))
    proved require kept_deals_are_limited

    kept_deals_stand = tx.keeps_rule(
      "a round keeps its word, its clues and who has which pair",
      deals_stand(before, after),
    )
    proved require kept_deals_stand

    // ## The clock

    kept_deals_start_the_clock = tx.keeps_rule(
      "a round is dealt with its game's clock, which starts then",
      deals_start_the_clock(before, after, tx.now),
    )
    proved require kept_deals_start_the_clock

    kept_clocks_stand = tx.keeps_rule(
      "a round keeps its clock, which only starts again as the first guesses are shown",
      clocks_stand(before, after, tx.now),
    )
    proved require kept_clocks_stand

    // ## Any change to a round

    kept_only_latest_changes = tx.keeps_rule(
      "a round is final once the next is dealt or the game has ended",
      only_latest_changes(before, after),
    )
    proved require kept_only_latest_changes

    kept_only_players_play = tx.keeps_rule(
      "only a game's players write its puzzles or change its rounds",
      only_players_play(before, after, tx.user_id),
    )
    proved require kept_only_players_play

    kept_rounds_belong_to_game =
      tx.keeps_rule("a round belongs to its own game", rounds_belong_to_game(before, after))
    proved require kept_rounds_belong_to_game

    // ## Guesses and skips

    kept_guesses_stay_locked =
      tx.keeps_rule("a locked guess never changes", guesses_stay_locked(before, after))
    proved require kept_guesses_stay_locked

    kept_guesses_come_in_order = tx.keeps_rule(
      "second guesses wait for all the first ones",
      guesses_come_in_order(before, after),
    )
    proved require kept_guesses_come_in_order

    kept_only_own_guess = tx.keeps_rule(
      "nobody guesses for someone else, and only the host skips them until their time is up",
      only_own_guess(before, after, tx.user_id, tx.now),
    )
    proved require kept_only_own_guess

    // ## Rulings and calling off

    kept_only_host_decides = tx.keeps_rule(
      "only the host rules on a spelling or calls a round off unless time is up with a pair untried",
      only_host_decides(before, after, tx.user_id, tx.now),
    )
    proved require kept_only_host_decides

    kept_rulings_wait =
      tx.keeps_rule("rulings wait for all the second guesses", rulings_wait(before, after))
    proved require kept_rulings_wait

    kept_rulings_are_only_settled = tx.keeps_rule(
      "a ruling is never dropped, or owed again",
      rulings_are_only_settled(before, after),
    )
    proved require kept_rulings_are_only_settled

    kept_editions_stand = tx.keeps_rule(
      "a round is judged by one edition of the spelling rules",
      editions_stand(before, after),
    )
    proved require kept_editions_stand

    kept_called_off_in_time = tx.keeps_rule(
      "a round can't be called off once the first guesses are shown",
      called_off_in_time(before, after),
    )
    proved require kept_called_off_in_time

    kept_called_off_rounds_stay = tx.keeps_rule(
      "a round that's called off stays as it was",
      called_off_rounds_stay(before, after),
    )
    proved require kept_called_off_rounds_stay
  }
}
