// The friends who play in most scenes.
import server/scenarios { TestClient }
import ./account { joined }
import ./games
import ./overview { Overview }
import ./players

// Ann is the host, and the others joined in this order.
pub data Party { id: Text, ann: TestClient, bo: TestClient, cy: TestClient, di: TestClient }

pub fn gathered() -> Party {
  ann = joined("Ann")
  id = ann.send(Server.games.start("Friday night"))
  (bo, cy, di) = (seated("Bo", ann, id), seated("Cy", ann, id), seated("Di", ann, id))
  Party { id, ann, bo, cy, di }
}

// Returns someone new, who has joined the host's game.
pub fn seated(name: Str, host: TestClient, game_id: Str) -> TestClient {
  newcomer = joined(name)
  _ = newcomer.send(Server.players.join(host.send(Server.overview.of_game(game_id)).code))
  newcomer
}

pub fn Party.overview(self) -> Overview { @ann.send(Server.overview.of_game(@id)) }
