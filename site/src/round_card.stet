// One round: its rings, what there is to do, and where each pair led.
import ../../src/rounds { ShownRound }
import ./guess_panel { GuessPanel }
import ./pair_cards { PairCards }
import ./rings { Rings }
import ./round_clock { RoundClock }
import ./rulings { Rulings }
import ./stuck_menu { StuckMenu }
import ./verdict_panel { VerdictPanel }

// `is_hosting` is for the host, while the round can still be changed.
pub view RoundCard(round: ShownRound, is_hosting: Bool = false) {
  <section class="card stack round" aria-label="Round {round.number}">
    <div class="row">
      <p class="eyebrow">
        "Round {round.number} · "
        if round.is_setter { "Your puzzle" } else { "{round.setter}'s puzzle" }
      </p>
      <ol class="steps end" aria-label="Steps">
        <li aria-current={if round.open_attempt == :first { "step" }}>
          "Two clues"
        </li>
        <li aria-current={if round.open_attempt == :second { "step" }}>
          "All three"
        </li>
        <li aria-current={if round.outcome is not none { "step" }}>
          "The word"
        </li>
      </ol>
    </div>
    if round.open_attempt is some(attempt) and round.ends_at is some(ends_at) {
      <RoundClock round={round} attempt={attempt} ends_at={ends_at}/>
    }
    <div class="halves">
      <Rings clues={round.clues} word={round.word}/>
      if round.open_attempt is some(attempt) { <GuessPanel round={round} attempt={attempt}/> }
      if round.stage is :called_off {
        <div class="stack panel verdict" role="status">
          <h2>"Called off"</h2>
          <p>"This round was stopped, so nobody scores."</p>
        </div>
      }
      if round.outcome is some(outcome) { <VerdictPanel round={round} outcome={outcome}/> }
    </div>
    if round.outcome is some(outcome) {
      <Rulings round={round} spellings={outcome.spellings} may_rule={is_hosting}/>
    }
    <PairCards round={round}/>
    if is_hosting and round.open_attempt is some(attempt) {
      <StuckMenu round={round} attempt={attempt}/>
    }
  </section>
}
