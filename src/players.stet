// Who is in a game: joining by its invitation code, sitting out, leaving, and what the host can do
// about it.
import calls
import server/backend { User }
import ../share/limits { max_players }
import ./access { Seat }
import ./game { Game }
import ./game_names
import ./invite_code
import ./state { State }

// All that a code shows before it's used.
pub data Invitation { title: Text, host: Text, player_count: Int, is_playing: Bool }

export query invitation(user: User, db: State, code: Text) -> Invitation {
  (id, saved) = access.invited_to(db, code)
  Invitation {
    title: saved.title,
    host: game_names.name_of(db, id, saved.host_id),
    player_count: saved.player_ids.size,
    is_playing: saved.player_ids.has(user.id),
  }
}

// Returns the game's id. Joining twice does no harm.
export mutation join(user: User, edit db: State, code: Text) -> Text {
  claim every game_id: Text {
    (old db).is_latest_code(game_id, code) or db.games.row(game_id) == (old db).games.row(game_id)
  }

  (id, saved) = access.invited_to(db, code)
  if saved.player_ids.has(user.id) { return id }
  if saved.player_ids.size >= max_players {
    fail calls.invalid("This game is full. It has room for {max_players} players.")
  }

  db.games.put(id, Game { ..saved, player_ids: saved.player_ids + [user.id] })
  game_names.give(edit db, id, user.id)
  id
}

export mutation leave(user: User, edit db: State, game_id: Text) {
  seat = access.open_seat(db, user, game_id)
  db.games.put(game_id, without(seat.game, user.id))
  db.puzzles.remove((game_id, user.id))
}

export mutation sit_out(user: User, edit db: State, game_id: Text, player_id: Text) {
  seat = access.own_or_host_seat(db, user, game_id, player_id)
  check_is_playing(seat, player_id)
  db.games.put(game_id, seat.game.with_sitting_out([player_id]))
}

export mutation come_back(user: User, edit db: State, game_id: Text) {
  seat = access.open_seat(db, user, game_id)
  db.games.put(game_id, seat.game.with_back_in(user.id))
}

// The code changes, or they could come straight back.
export mutation remove(user: User, edit db: State, game_id: Text, player_id: Text) {
  host = access.host_seat(db, user, game_id)
  check_is_playing(host, player_id)
  db.games.put(game_id, Game { ..without(host.game, player_id), code: invite_code.random() })
  db.puzzles.remove((game_id, player_id))
}

export mutation change_code(user: User, edit db: State, game_id: Text) {
  host = access.host_seat(db, user, game_id)
  db.games.put(game_id, Game { ..host.game, code: invite_code.random() })
}

// This also answers any question of whether the host is there.
export mutation hand_over(user: User, edit db: State, game_id: Text, player_id: Text) {
  host = access.host_seat(db, user, game_id)
  check_is_playing(host, player_id)
  db.games.put(game_id, Game { ..host.game, host_id: player_id, takeover_at: none })
}

// This forgets that they were sitting out, so they're in if they join again.
fn without(saved: Game, player_id: Str) -> Game {
  if player_id == saved.host_id {
    fail calls.invalid("Make someone else the host before you leave.")
  }

  Game {
    ..saved.with_back_in(player_id),
    player_ids: saved.player_ids.filter(id => id != player_id),
  }
}

fn check_is_playing(seat: Seat, player_id: Str) {
  if not seat.game.player_ids.has(player_id) {
    fail calls.not_found("They aren't in this game any more.")
  }
}
