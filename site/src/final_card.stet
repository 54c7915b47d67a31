// Who won a game that has ended.
import icons { Icon }
import ../../src/overview { Overview }

pub view FinalCard(game: Overview) {
  live winners = game.standings.filter(it => it.place == 1 and it.points > 0)

  <section class="card stack spotlight">
    <Icon name={icons.trophy} class="trophy"/>
    <p class="eyebrow">"This game has ended"</p>
    match @winners {
      [] => <h2>"Nobody scored"</h2>
      [winner] => <h2>"{winner.name} wins with {winner.points} points"</h2>
      [first, ..] => <h2>
        "{@winners.map(it => it.name).join(" and ")} tie with {first.points} points"
      </h2>
    }
    <a class="button primary" href="/games/{game.id}/scores">"See all the scores and puzzles"</a>
  </section>
}
