// The standings, and a card for each round so far.
import extra/data_table
import ../../src/overview
import ../../src/rounds { ShownRound }
import ../../src/standings { Standing }
import ./game_layout { GameLayout }
import ./rings { Rings }
import ./round_card { RoundCard }
import ./verdict_panel

view ScoresScreen(game_id: Text) at "/games/{game_id}/scores" in GameLayout {
  live game = await Server.overview.of_game(game_id)
  live finished = await Server.rounds.finished(game_id)

  <section class="card stack">
    <h2>"Scores"</h2>
    <StandingsTable standings={@game.standings}/>
  </section>
  <h2>"Rounds so far"</h2>
  if @finished.is_empty() {
    <p class="empty">"Each puzzle will be kept here once it has been played."</p>
  }
  <ul class="tiles past-rounds">
    for round in @finished key round.number { <PastRound round={round}/> }
  </ul>
}

view StandingsTable(standings: List<Standing>) {
  live columns = [
    data_table.column("name", "Player"),
    data_table.column("place", "Place"),
    data_table.column("points", "Points", cell_class: "total"),
    data_table.column("first_guesses", "Right from two"),
    data_table.column("second_guesses", "Right from three"),
    data_table.column("puzzles_won", "Puzzles won"),
  ]

  live table = data_table.table(standings, standing => standing.id, @columns)

  <data_table.Table table={@table} label="Scores" class="standings pin-first" cards={false}/>
}

view PastRound(round: ShownRound) {
  <li class="card">
    <Rings clues={round.clues} word={round.word}/>
    <h3>
      <a href="/games/{round.game_id}/rounds/{round.number}">
        "Round {round.number}, by {round.setter}"
      </a>
    </h3>
    if round.outcome is some(outcome) {
      <p class="muted">{verdict_panel.headline(outcome)}</p>
    } else {
      <p class="muted">"Called off"</p>
    }
  </li>
}

view RoundScreen(game_id: Text, number: Int) at "/games/{game_id}/rounds/{number}" in GameLayout {
  live round = await Server.rounds.numbered(game_id, number)

  <RoundCard round={@round}/>
  <a href="/games/{game_id}/scores">"Back to the scores"</a>
}
