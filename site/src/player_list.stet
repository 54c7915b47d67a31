// Who is in a game.
import avatar { Avatar }
import ../../src/overview { Overview, Player }
import ./host_question { AskButton }
import ./leave_or_end { EndButton, LeaveButton }
import ./own_row { own_row }
import ./player_menu { PlayerMenu }
import ./sitting_out { SitOutButton }

pub view PlayerList(game: Overview) {
  live me = own_row(game)

  <section class="card stack" aria-label="Players">
    <h2>"Players"</h2>
    <ul class="players">
      for player in game.players { <PlayerRow game={game} player={player}/> }
    </ul>
    if not game.is_over {
      if not @me.is_sitting_out {
        <SitOutButton game_id={game.id} player_id={@me.id}/>
      }
      if not game.is_host {
        if game.takeover_at is none { <AskButton game_id={game.id}/> }
        <LeaveButton game_id={game.id}/>
      } else if not game.is_mid_round {
        <EndButton game_id={game.id}/>
      }
    }
  </section>
}

view PlayerRow(game: Overview, player: Player) {
  <li tabindex="-1">
    // The initials of "Sam (2)" would otherwise be "S(".
    <Avatar name={player.name.replace("(", "")} aria-hidden="true"/>
    <div>
      <span class="player-name">
        {player.name}
        if player.is_me { <span class="muted">" (you)"</span> }
      </span>
      <small class="muted">{status(game, player)}</small>
    </div>
    if game.is_host and not game.is_over and not player.is_me {
      <PlayerMenu game={game} player={player}/>
    }
    <span class="player-points">{player.points}<span class="sr-only">" points"</span></span>
  </li>
}

fn status(game: Overview, player: Player) -> Text {
  var parts = List<Text>()
  if player.is_host { parts.push("Host") }
  if not game.is_over {
    if player.is_sitting_out { parts.push("Sitting out") }
    parts.push(if player.has_puzzle { "Puzzle ready" } else { "No puzzle yet" })
  }

  parts.join(" · ")
}
