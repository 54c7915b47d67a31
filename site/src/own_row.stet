import ../../src/overview { Overview, Player }

// The user's own row among a game's players.
pub fn own_row(game: Overview) -> Player {
  game.players.first_where(it => it.is_me) else panic("only its players are sent a game")
}
