// Where an invitation link leads.
import router
import ../../src/players
import ./layout { Shell }
import ./rings { RingsIcon }

view JoinScreen(code: Text) at "/join/{code}" in Shell {
  live invitation = await Server.players.invitation(code)

  <title>"Join {@invitation.title}"</title>
  <main class="flow narrow">
    <div class="card stack spotlight">
      <RingsIcon/>
      <p class="eyebrow">"{@invitation.host} invites you to"</p>
      <h1>{@invitation.title}</h1>
      <p class="muted">"{@invitation.player_count.with_noun("player", "players")} so far"</p>
      <button class="primary" on.click={await join_game(code)}>
        if @invitation.is_playing { "Back to the game" } else { "Join the game" }
      </button>
    </div>
  </main>
}

pub fn join_game(code: Text) {
  game_id = await Server.players.join(code)
  router.push("/games/{game_id}")
}
