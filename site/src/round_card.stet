// One round: its rings, what there is to do, and where each pair led.
import ../../src/rounds { ShownRound }
import ./guess_panel { GuessPanel }
import ./pair_cards { PairCards }
import ./rings { Rings }

pub view RoundCard(round: ShownRound) {
  <section class="card stack round" aria-label="Round {round.number}">
    <div class="row">
      <p class="eyebrow">
        "Round {round.number} · "
        if round.is_setter { "Your puzzle" } else { "{round.setter}'s puzzle" }
      </p>
      <ol class="steps end" aria-label="Steps">
        <li aria-current={if round.open_attempt == :first { "step" }}>
          "Two clues"
        </li>
        <li aria-current={if round.open_attempt == :second { "step" }}>
          "All three"
        </li>
        <li aria-current={if round.outcome is not none { "step" }}>
          "The word"
        </li>
      </ol>
    </div>
    <div class="halves">
      <Rings clues={round.clues} word={round.word}/>
      if round.open_attempt is some(attempt) { <GuessPanel round={round} attempt={attempt}/> }
    </div>
    <PairCards round={round}/>
  </section>
}
