// Who may see and do what. Queries and mutations get their rows from these functions, and don't
// test the user themselves.
import calls
import server/backend { User }
import ./game { Game }
import ./invite_code
import ./state { State }

// The games that the user is playing in, with their ids, newest first.
pub fn own_games(db: State, user: User) -> List<(Text, Game)> {
  db.games.all_with_key(it => it.player, user.id).reversed().to_list()
}

// Whoever has a game's code may join it. This returns the game, with its id.
pub fn invited_to(db: State, code: Str) -> (Text, Game) {
  db.games.find(it => it.code, invite_code.key(code))
    else fail calls.not_found("No game is open with that code. Ask your host for the latest one.")
}

// A player's place in a game. Only this module can make one, so an export can't skip the check.
pub check Seat { pub readonly game_id: Text, pub readonly game: Game, pub readonly player_id: Text }

pub fn seat(db: State, user: User, game_id: Str) -> Seat {
  if db.games.get(game_id) is some(game) and game.player_ids.has(user.id) {
    return Seat { game_id, game, player_id: user.id }
  }

  fail calls.not_found("There's no such game, or you aren't one of its players.")
}

pub fn Seat.is_host(self) -> Bool { @player_id == @game.host_id }
