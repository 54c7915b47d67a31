// A game as one of its players sees it, apart from what's in its rounds.
import server/backend { User }
import ./access
import ./account
import ./dealing
import ./state { State }

pub data Player { key id: Text, name: Text, is_me: Bool, is_host: Bool, has_puzzle: Bool }

pub data Overview {
  id: Text,
  title: Text,
  code: Text,
  host: Text,
  is_host: Bool,
  is_over: Bool,
  players: List<Player>,
  rounds_dealt: Int,
  is_mid_round: Bool,
  next_setter: Text?,
}

export query of_game(user: User, db: State, game_id: Text) -> Overview {
  seat = access.seat(db, user, game_id)
  Overview {
    id: game_id,
    title: seat.game.title,
    code: seat.game.code,
    host: account.name_of(db, seat.game.host_id),
    is_host: seat.is_host(),
    is_over: seat.game.is_over,
    players: seat.game.player_ids.map(id => Player {
      id,
      name: account.name_of(db, id),
      is_me: id == user.id,
      is_host: id == seat.game.host_id,
      has_puzzle: db.puzzles.has((game_id, id)),
    }),
    rounds_dealt: db.round_count(game_id),
    is_mid_round: access.is_mid_round(db, seat),
    next_setter: dealing.next_setter_id(db, seat).map(id => account.name_of(db, id)),
  }
}
