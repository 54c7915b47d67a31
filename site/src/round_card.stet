// One round: its rings, what there is to do, and where each pair led.
import ../../src/rounds { ShownRound }
import ./guess_panel { GuessPanel }
import ./pair_cards { PairCards }
import ./rings { Rings }
import ./rulings { Rulings }
import ./verdict_panel { VerdictPanel }

pub view RoundCard(round: ShownRound, may_rule: Bool = false) {
  <section class="card stack round" aria-label="Round {round.number}">
    <div class="row">
      <p class="eyebrow">
        "Round {round.number} · "
        if round.is_setter { "Your puzzle" } else { "{round.setter}'s puzzle" }
      </p>
      <ol class="steps end" aria-label="Steps">
        <li aria-current={if round.open_attempt == :first { "step" }}>
          "Two clues"
        </li>
        <li aria-current={if round.open_attempt == :second { "step" }}>
          "All three"
        </li>
        <li aria-current={if round.outcome is not none { "step" }}>
          "The word"
        </li>
      </ol>
    </div>
    <div class="halves">
      <Rings clues={round.clues} word={round.word}/>
      if round.open_attempt is some(attempt) { <GuessPanel round={round} attempt={attempt}/> }
      if round.outcome is some(outcome) { <VerdictPanel round={round} outcome={outcome}/> }
    </div>
    if round.outcome is some(outcome) {
      <Rulings round={round} spellings={outcome.spellings} may_rule={may_rule}/>
    }
    <PairCards round={round}/>
  </section>
}
