// Who is in a game.
import avatar { Avatar }
import ../../src/overview { Overview, Player }

pub view PlayerList(game: Overview) {
  <section class="card stack" aria-label="Players">
    <h2>"Players"</h2>
    <ul class="players">
      for player in game.players { <PlayerRow player={player}/> }
    </ul>
  </section>
}

view PlayerRow(player: Player) {
  <li tabindex="-1">
    <Avatar name={player.name} aria-hidden="true"/>
    <div>
      <span class="player-name">
        {player.name}
        if player.is_me { <span class="muted">" (you)"</span> }
      </span>
      <small class="muted">
        if player.is_host { "Host · " }
        if player.has_puzzle { "Puzzle ready" } else { "No puzzle yet" }
      </small>
    </div>
    <span class="player-points">{player.points}<span class="sr-only">" points"</span></span>
  </li>
}
