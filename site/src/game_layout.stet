// What goes around each of a game's screens: its name, and a column with its players.
import ../../src/overview
import ./invite_card { InviteCard }
import ./layout { Shell }
import ./player_list { PlayerList }

pub view GameLayout(game_id: Text, children: view()) at "/games/{game_id}" in Shell {
  live game = await Server.overview.of_game(game_id)

  <title>{@game.title}</title>
  <main class="flow game">
    <header>
      <h1>{@game.title}</h1>
    </header>
    <div class="game-columns">
      <div class="stack game-screen">children()</div>
      <aside class="stack">
        <PlayerList game={@game}/>
        if not @game.is_over { <InviteCard code={@game.code}/> }
      </aside>
    </div>
  </main>
}
