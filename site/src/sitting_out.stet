// A player's own controls for sitting out and coming back.
import icons { Icon }
import ../../src/players

pub view SitOutButton(game_id: Text, player_id: Text) {
  <button class="ghost small" on.click={await Server.players.sit_out(game_id, player_id)}>
    <Icon name={icons.coffee}/>
    "Sit out"
  </button>
}

pub view SittingOutNotice(game_id: Text) {
  <div class="alert primary game-notice">
    <p role="status">"You're sitting out, so new rounds are dealt without you."</p>
    <button class="primary" on.click={await Server.players.come_back(game_id)}>"I'm back"</button>
  </div>
}
