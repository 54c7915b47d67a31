// How a round turned out for its setter, and why.
import ../../src/round { Outcome }
import ../../src/rounds { ShownRound }

pub view VerdictPanel(round: ShownRound, outcome: Outcome) {
  live count = round.guessers.size
  live setter = if round.is_setter { "you" } else { round.setter }

  <div class="stack panel verdict" role="status">
    if round.stage is :rulings {
      <h2>"That's close…"</h2>
      <p>"The scores are waiting for the host to rule on near spellings."</p>
    } else if outcome.setter_points > 0 {
      <h2 class="triumph">"Only all three!"</h2>
      <p>
        "Every pair led people astray, and {outcome.second_right} of {@count} got it from all three clues."
      </p>
      <p class="award">"{outcome.setter_points} points for {@setter}"</p>
    } else {
      if outcome.first_right > 0 {
        <h2>"Two were enough"</h2>
        <p>"{outcome.first_right} of {@count} got it from just a pair of clues."</p>
      } else {
        <h2>"Three weren't enough"</h2>
        <p>
          "Every pair led people astray, but {outcome.second_right} of {@count} got it from all three clues. It takes more than half."
        </p>
      }
      <p class="award nothing">"No points for {@setter}"</p>
    }
  </div>
}
