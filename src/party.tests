// The friends who play in most scenes.
import server/scenarios { TestClient }
import ./account { joined }
import ./dealing
import ./games
import ./overview { Overview }
import ./players
import ./puzzle { piano }
import ./puzzles
import ./rounds { ShownRound }

// Ann is the host, and the others joined in this order.
pub data Party { id: Text, ann: TestClient, bo: TestClient, cy: TestClient, di: TestClient }

pub fn gathered() -> Party {
  ann = joined("Ann")
  id = ann.send(Server.games.start("Friday night"))
  (bo, cy, di) = (seated("Bo", ann, id), seated("Cy", ann, id), seated("Di", ann, id))
  Party { id, ann, bo, cy, di }
}

// Returns someone new, who has joined the host's game.
pub fn seated(name: Str, host: TestClient, game_id: Str) -> TestClient {
  newcomer = joined(name)
  _ = newcomer.send(Server.players.join(host.send(Server.overview.of_game(game_id)).code))
  newcomer
}

pub fn Party.overview(self) -> Overview { @ann.send(Server.overview.of_game(@id)) }

// Di sets PIANO as the first round, so Ann, Bo and Cy guess.
pub fn Party.deal_piano(self) {
  @di.send(Server.puzzles.write(@id, piano))
  @ann.send(Server.dealing.deal(@id, 1))
}

pub fn Party.round_for(self, player: TestClient) -> ShownRound {
  player.send(Server.rounds.latest(@id)) else panic("no round has been dealt")
}
