// Who may see and do what. Queries and mutations get their rows from these functions, and don't
// test the user themselves.
import calls
import server/backend { User }
import server/private_rows
import ./game { Game }
import ./invite_code
import ./puzzle { Puzzle }
import ./state { State }

// The games that the user is playing in, with their ids, newest first.
pub fn own_games(db: State, user: User) -> List<(Text, Game)> {
  db.games.all_with_key(it => it.player, user.id).reversed().to_list()
}

// Whoever has a game's code may join it. This returns the game, with its id.
pub fn invited_to(db: State, code: Str) -> (Text, Game) {
  db.games.find(it => it.code, invite_code.key(code))
    else fail calls.not_found("No game is open with that code. Ask your host for the latest one.")
}

// A player's place in a game. Only this module can make one, so an export can't skip the check.
pub check Seat { pub readonly game_id: Text, pub readonly game: Game, pub readonly player_id: Text }

pub fn seat(db: State, user: User, game_id: Str) -> Seat {
  if db.games.get(game_id) is some(game) and game.player_ids.has(user.id) {
    return Seat { game_id, game, player_id: user.id }
  }

  fail calls.not_found("There's no such game, or you aren't one of its players.")
}

// The same, for a move. A game that has ended can only be read.
pub fn open_seat(db: State, user: User, game_id: Str) -> Seat {
  found = seat(db, user, game_id)
  if found.game.is_over { fail calls.invalid("This game has ended.") }
  found
}

pub fn Seat.is_host(self) -> Bool { @player_id == @game.host_id }

pub fn own_puzzle(db: State, seat: Seat) -> Puzzle? {
  claim if result is not none {
    db.puzzles.row((seat.game_id, seat.player_id))?.owner == seat.player_id
  }

  stored = try db.puzzles.get((seat.game_id, seat.player_id))
  stored.read(private_rows.read_as(seat.player_id))
}
