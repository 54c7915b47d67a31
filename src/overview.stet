// A game as one of its players sees it, apart from what's in its rounds.
import server/backend { User }
import ../share/guess_time { GuessTime }
import ./access { Seat }
import ./dealing
import ./game_names
import ./standings { Standing }
import ./state { State }

pub data Player {
  key id: Text,
  name: Text,
  is_me: Bool,
  is_host: Bool,
  is_sitting_out: Bool,
  has_puzzle: Bool,
  points: Int,
}

// What the round is waiting for one player to do.
pub type Duty = guess | rule

pub data Overview {
  id: Text,
  title: Text,
  code: Text,
  host: Text,
  is_host: Bool,
  is_over: Bool,
  guess_time: GuessTime,
  takeover_at: Moment?,
  players: List<Player>,  // in the order of the standings
  standings: List<Standing>,
  rounds_dealt: Int,
  is_mid_round: Bool,
  next_setter: Text?,
  duty: Duty?,
}

export query of_game(user: User, db: State, game_id: Text) -> Overview {
  claim if succeeds {
    db.games.row(game_id) is some(game)
      and standings.are_standings_of(result.standings, db, game_id, game.player_ids)
      and result.players.map(it => (it.id, it.points))
        == result.standings.map(it => (it.id, it.points))
  }

  seat = access.seat(db, user, game_id)
  ranked = standings.of_game(db, seat)
  Overview {
    id: game_id,
    title: seat.game.title,
    code: seat.game.code,
    host: game_names.name_of(db, game_id, seat.game.host_id),
    is_host: seat.is_host(),
    is_over: seat.game.is_over,
    guess_time: seat.game.guess_time,
    takeover_at: seat.game.takeover_at,
    players: ranked.map(standing => player(db, seat, standing)),
    standings: ranked,
    rounds_dealt: db.round_count(game_id),
    is_mid_round: access.is_mid_round(db, seat),
    next_setter: dealing.next_setter_id(db, seat).map(id => game_names.name_of(db, game_id, id)),
    duty: duty_of(db, seat),
  }
}

fn player(db: State, seat: Seat, standing: Standing) -> Player {
  Player {
    id: standing.id,
    name: standing.name,
    is_me: standing.id == seat.player_id,
    is_host: standing.id == seat.game.host_id,
    is_sitting_out: seat.game.sitting_out_ids.has(standing.id),
    has_puzzle: db.puzzles.has((seat.game_id, standing.id)),
    points: standing.points,
  }
}

pub fn duty_of(db: State, seat: Seat) -> Duty? {
  latest = try access.latest_progress(db, seat)
  if latest.awaited_ids.has(seat.player_id) { return :guess }
  if seat.is_host() and latest.stage is :rulings { :rule } else { none }
}
