// A player's games, and the form that starts another.
import ../../src/games { ListedGame }
import ./layout { Field, Shell }

view HomeScreen() at "/" in Shell {
  live my_games = await Server.games.mine()

  <main class="flow">
    <h1>"Your games"</h1>
    if @my_games.is_empty() {
      <p class="empty">
        "No games yet. Start one and invite three friends, or join with their code."
      </p>
    }
    <ul class="game-cards">
      for listed in @my_games { <GameCard listed={listed}/> }
    </ul>
    <StartForm/>
  </main>
}

view GameCard(listed: ListedGame) {
  <li class="card">
    <h2>{listed.title}</h2>
    <p class="muted">{listed.players.join(", ")}</p>
  </li>
}

view StartForm() {
  <form
    class="card"
    on.submit={
      _ = await Server.games.start(form)
      form.reset()
    }
  >
    <h2>"Host a game"</h2>
    <Field
      label="Name of the game"
      name="title"
      placeholder="Friday night"
      required
      autocomplete="off"
    />
    <button class="primary">"Start a game"</button>
  </form>
}
