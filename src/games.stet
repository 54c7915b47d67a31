// Starting a game, setting its clock and ending it, and listing one's own.
import calls
import server/backend { Tx, User }
import ../share/guess_time { GuessTime }
import ../share/limits { max_daily_starts }
import ./access { Seat }
import ./game { Game }
import ./game_names
import ./invite_code
import ./overview { Duty }
import ./state { State }

pub type Title = game.Title

pub data ListedGame {
  key id: Text,
  title: Text,
  players: List<Text>,
  rounds_dealt: Int,
  is_over: Bool,
  duty: Duty?,
  answer_by: Moment?,  // for a host who has been asked if they're there
}

// Games that have ended come last.
export query mine(user: User, db: State) -> List<ListedGame> {
  access.own_seats(db, user).map(seat => listed(db, seat)).sorted_by(it => it.is_over)
}

fn listed(db: State, seat: Seat) -> ListedGame {
  ListedGame {
    id: seat.game_id,
    title: seat.game.title,
    players: seat.game.player_ids.map(id => game_names.name_of(db, seat.game_id, id)),
    rounds_dealt: db.round_count(seat.game_id),
    is_over: seat.game.is_over,
    duty: overview.duty_of(db, seat),
    answer_by: if seat.is_host() { seat.game.takeover_at } else { none },
  }
}

// Returns the new game's id.
export mutation start(edit db: State, edit tx: Tx, title: Title) -> Text {
  recent = db.starts_by(tx.user_id).filter(at => tx.now - at <= 24h)
  if recent.size >= max_daily_starts {
    fail calls.invalid(
      "You can start at most {max_daily_starts} games in any 24 hours. Try again later."
    )
  }

  db.starts.put(tx.user_id, recent + [tx.now])
  id = tx.new_id()
  db.games.insert(id, Game {
    title,
    code: invite_code.random(),
    host_id: tx.user_id,
    player_ids: [tx.user_id],
  })

  game_names.give(edit db, id, tx.user_id)
  id
}

export mutation set_clock(user: User, edit db: State, game_id: Text, guess_time: GuessTime) {
  host = access.host_seat(db, user, game_id)
  db.games.put(game_id, Game { ..host.game, guess_time })
}

export mutation end(user: User, edit db: State, game_id: Text) {
  host = access.host_seat(db, user, game_id)
  if access.is_mid_round(db, host) {
    fail calls.invalid("Finish this round, or call it off, before ending the game.")
  }

  db.games.put(game_id, Game { ..host.game, is_over: true, takeover_at: none })
}
