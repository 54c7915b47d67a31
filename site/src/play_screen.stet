// A game's main screen.
import ../../share/limits { min_players }
import ../../src/overview
import ./game_layout { GameLayout }

view PlayScreen(game_id: Text) at "/games/{game_id}" in GameLayout {
  live game = await Server.overview.of_game(game_id)
  live needed = min_players - @game.players.size

  if @needed > 0 {
    <p class="empty">"A round needs {min_players} players. Invite {@needed} more."</p>
  }
}
