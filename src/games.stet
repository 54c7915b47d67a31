// Starting and ending a game, and listing one's own.
import calls
import server/backend { Tx, User }
import ./access
import ./account
import ./game { Game }
import ./invite_code
import ./state { State }

pub type Title = game.Title

pub data ListedGame { key id: Text, title: Text, players: List<Text>, is_over: Bool }

export query mine(user: User, db: State) -> List<ListedGame> {
  access.own_games(db, user).map(((id, saved)) => ListedGame {
    id,
    title: saved.title,
    players: saved.player_ids.map(player_id => account.name_of(db, player_id)),
    is_over: saved.is_over,
  })
}

// Returns the new game's id.
export mutation start(edit db: State, edit tx: Tx, title: Title) -> Text {
  id = tx.new_id()
  db.games.insert(id, Game {
    title,
    code: invite_code.random(),
    host_id: tx.user_id,
    player_ids: [tx.user_id],
  })

  id
}

export mutation end(user: User, edit db: State, game_id: Text) {
  host = access.host_seat(db, user, game_id)
  if access.is_mid_round(db, host) {
    fail calls.invalid("Finish this round, or call it off, before ending the game.")
  }

  db.games.put(game_id, Game { ..host.game, is_over: true })
}
