// How a round turned out for its setter, and why.
import ../../src/round { Outcome }
import ../../src/rounds { ShownRound }

pub view VerdictPanel(round: ShownRound, outcome: Outcome) {
  live setter = if round.is_setter { "you" } else { round.setter }

  <div class="stack panel verdict" role="status">
    if round.stage is :rulings {
      <h2>"That's close…"</h2>
      <p>"The scores are waiting for the host to rule on near spellings."</p>
    } else {
      <h2 class.triumph={outcome.setter_points > 0}>{headline(outcome)}</h2>
      <p>{explanation(outcome, round.guessers.size)}</p>
      if outcome.setter_points > 0 {
        <p class="award">"{outcome.setter_points} points for {@setter}"</p>
      } else {
        <p class="award nothing">"No points for {@setter}"</p>
      }
    }
  </div>
}

pub fn headline(outcome: Outcome) -> Str {
  if outcome.setter_points > 0 { return "Only all three!" }
  if outcome.first_right > 0 { "Two were enough" } else { "Three weren't enough" }
}

fn explanation(outcome: Outcome, guesser_count: Int) -> Text {
  if outcome.first_right > 0 {
    return "{outcome.first_right} of {guesser_count} got it from just a pair of clues."
  }

  solved: Text = "{outcome.second_right} of {guesser_count} got it from all three clues."
  if outcome.setter_points > 0 {
    "Every pair led people astray, and {solved}"
  } else {
    "Every pair led people astray, but {solved} It takes more than half."
  }
}
