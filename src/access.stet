// Who may see and do what. Queries and mutations get their rows from these functions, and don't
// test the user themselves.
import calls
import server/backend { User }
import server/private_rows
import ../share/ring { Ring }
import ./game { Game }
import ./invite_code
import ./puzzle { Puzzle }
import ./round { Progress, Round, Sight, Timer }
import ./state { State }

// ## Games

// The user's place in each of their games, newest first.
pub fn own_seats(db: State, user: User) -> List<Seat> {
  ids = db.games.all_with_key(it => it.player, user.id).reversed().keys()
  ids.map(id => seat(db, user, id))
}

// Whoever has a game's code may join it. This returns the game, with its id.
pub fn invited_to(db: State, code: Str) -> (Text, Game) {
  claim if succeeds {
    db.is_latest_code(result.0, code) and db.games.row(result.0) == result.1
  }

  if db.games.find(it => it.code, invite_code.key(code)) is some((id, game)) and not game.is_over {
    return (id, game)
  }

  fail calls.not_found("No game is open with that code. Ask your host for the latest one.")
}

// A player's place in a game. Only this module can make one, so an export can't skip the check.
pub check Seat { pub readonly game_id: Text, pub readonly game: Game, pub readonly player_id: Text }

pub fn seat(db: State, user: User, game_id: Str) -> Seat {
  claim succeeds == (db.games.row(game_id) is some(saved) and saved.player_ids.has(user.id))
  claim if succeeds { result.player_id == user.id and result.game_id == game_id }

  if db.games.get(game_id) is some(game) and game.player_ids.has(user.id) {
    return Seat { game_id, game, player_id: user.id }
  }

  fail calls.not_found("There's no such game, or you aren't one of its players.")
}

// The same, for a move. A game that has ended can only be read.
pub fn open_seat(db: State, user: User, game_id: Str) -> Seat {
  found = seat(db, user, game_id)
  if found.game.is_over { fail calls.invalid("This game has ended.") }
  found
}

// The same, for a move that only the host may make.
pub fn host_seat(db: State, user: User, game_id: Str) -> Seat {
  found = open_seat(db, user, game_id)
  if not found.is_host() { fail calls.forbidden("Only the host can do that.") }
  found
}

// The same, for a move that's for every player but the host.
pub fn guest_seat(db: State, user: User, game_id: Str) -> Seat {
  found = open_seat(db, user, game_id)
  if found.is_host() { fail calls.forbidden("You're the host.") }
  found
}

// The same, for a move that a player may make for themselves, and the host for anyone.
pub fn own_or_host_seat(db: State, user: User, game_id: Str, player_id: Str) -> Seat {
  if player_id == user.id { open_seat(db, user, game_id) } else { host_seat(db, user, game_id) }
}

// The host's seat, for the server to read a game with as it starts. No user is checked, so
// main.stet keeps this to upgrades.stet.
pub fn seat_for_upgrade(game_id: Str, game: Game) -> Seat {
  Seat { game_id, game, player_id: game.host_id }
}

pub fn Seat.is_host(self) -> Bool { @player_id == @game.host_id }

pub fn Seat.is_sitting_out(self) -> Bool { @game.sitting_out_ids.has(@player_id) }

// ## Puzzles

pub fn own_puzzle(db: State, seat: Seat) -> Puzzle? {
  claim if result is not none {
    db.puzzles.row((seat.game_id, seat.player_id))?.owner == seat.player_id
  }

  stored = try db.puzzles.get((seat.game_id, seat.player_id))
  stored.read(private_rows.read_as(seat.player_id))
}

// This is the only way to someone else's puzzle, and it comes sealed in a Round.
pub fn deal_puzzle(
  db: State,
  host: Seat,
  setter_id: Text,
  guesser_ids: [Text],
  first_missing: Ring,
  timer: Timer?,
) -> Round {
  require host.is_host()
  claim result.setter_id == setter_id and result.guesser_ids() == guesser_ids

  stored = db.puzzles.get((host.game_id, setter_id)) else panic("a setter has a puzzle waiting")
  puzzle = stored.read(private_rows.read_as(setter_id)) else panic("a puzzle is its writer's")
  round.deal(setter_id, puzzle, guesser_ids, first_missing, timer: timer)
}

// ## Rounds

// This has the secrets in it, so main.stet lists the few functions that may call it.
pub fn saved_round(db: State, seat: Seat, number: Int) -> Round {
  claim if succeeds { db.rounds.row((seat.game_id, number))?.owner == seat.game_id }

  stored = db.rounds.get((seat.game_id, number)) else fail calls.not_found("There's no such round.")
  stored.read(private_rows.read_as(seat.game_id)) else panic("a round is its game's")
}

// A player sees a round through their own eyes, and nobody else's.
pub fn sight(db: State, seat: Seat, number: Int) -> Sight {
  claim if succeeds {
    db.round_at(seat.game_id, number) is some(saved)
      and identical(result, saved.seen_by(seat.player_id))
  }

  saved_round(db, seat, number).seen_by(seat.player_id)
}

// Just the word from each round's sight, in order. In a long game that's far quicker to get.
pub fn seen_words(db: State, seat: Seat) -> List<Text?> {
  claim result.size == db.round_count(seat.game_id)
  claim every i, word in result {
    db.round_at(seat.game_id, i + 1) is some(saved) and word == saved.word_known_to(seat.player_id)
  }

  List.filled_by(db.round_count(seat.game_id), i => {
    saved = saved_round(db, seat, i + 1) catch _ {
      panic("rounds are numbered from 1, with no gaps")
    }

    saved.word_for(seat.player_id)
  })
}

pub fn progress(db: State, seat: Seat, number: Int) -> Progress {
  saved_round(db, seat, number).progress()
}

pub fn latest_progress(db: State, seat: Seat) -> Progress? {
  number = db.round_count(seat.game_id)
  if number == 0 { none } else { progress(db, seat, number) }
}

pub fn is_mid_round(db: State, seat: Seat) -> Bool {
  latest_progress(db, seat) is some(latest) and not latest.is_finished()
}
