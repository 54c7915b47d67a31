// A player's games, and the forms that start or join another.
import router
import ../../src/games { ListedGame }
import ./countdown { Countdown }
import ./duty_text
import ./host_question
import ./join_screen { join_game }
import ./layout { Field, Shell }
import ./rings { RingsIcon }

view HomeScreen() at "/" in Shell {
  live my_games = await Server.games.mine()

  <main class="flow">
    <h1>"Your games"</h1>
    if @my_games.is_empty() {
      <p class="empty">
        "No games yet. Start one and invite three friends, or join with their code."
      </p>
    }
    <ul class="tiles">
      for listed in @my_games { <GameCard listed={listed}/> }
    </ul>
    <div class="columns"><StartForm/><JoinForm/></div>
  </main>
}

view GameCard(listed: ListedGame) {
  <li class="card">
    <RingsIcon/>
    <h2><a href="/games/{listed.id}">{listed.title}</a></h2>
    <p class="muted">{listed.players.join(", ")}</p>
    if listed.answer_by is some(due) {
      <span class="badge warning">
        "{host_question.question} " <Countdown ends_at={due}></Countdown>
      </span>
    }
    if listed.duty is some(duty) {
      <span class="badge primary">{duty_text.describe(duty)}</span>
    } else if listed.is_over {
      <span class="badge">"Ended"</span>
    } else if listed.rounds_dealt == 0 {
      <span class="badge warning">"Getting ready"</span>
    } else {
      <span class="badge success">"Round {listed.rounds_dealt}"</span>
    }
  </li>
}

view StartForm() {
  <form
    class="card"
    on.submit={
      game_id = await Server.games.start(form)
      router.push("/games/{game_id}")
    }
  >
    <h2>"Host a game"</h2>
    <Field
      label="Name of the game"
      name="title"
      placeholder="Friday night"
      required
      autocomplete="off"
    />
    <button class="primary">"Start a game"</button>
  </form>
}

view JoinForm() {
  <form class="card" on.submit={await join_game(form)}>
    <h2>"Got a code?"</h2>
    <Field
      label="Invitation code"
      name="code"
      placeholder="K7QM-2X9D"
      required
      autocomplete="off"
      autocapitalize="characters"
    />
    <button>"Join a game"</button>
  </form>
}
