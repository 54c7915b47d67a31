// Joining a game by its invitation code.
import calls
import server/backend { User }
import ../share/limits { max_players }
import ./access
import ./account
import ./game { Game }
import ./state { State }

// All that a code shows before it's used.
pub data Invitation { title: Text, host: Text, player_count: Int, is_playing: Bool }

export query invitation(user: User, db: State, code: Text) -> Invitation {
  (_, saved) = access.invited_to(db, code)
  Invitation {
    title: saved.title,
    host: account.name_of(db, saved.host_id),
    player_count: saved.player_ids.size,
    is_playing: saved.player_ids.has(user.id),
  }
}

// Returns the game's id. Joining twice does no harm.
export mutation join(user: User, edit db: State, code: Text) -> Text {
  (id, saved) = access.invited_to(db, code)
  if saved.player_ids.has(user.id) { return id }
  if saved.player_ids.size >= max_players {
    fail calls.invalid("This game is full. It has room for {max_players} players.")
  }

  db.games.put(id, Game { ..saved, player_ids: saved.player_ids + [user.id] })
  id
}
