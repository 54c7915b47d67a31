// The time that's left for a guess, and the button that any player gets once it's up.
import icons { Icon }
import ../../src/moves
import ../../src/round { Attempt }
import ../../src/rounds { ShownRound }
import ./calling_off { confirm_call_off }
import ./countdown { Countdown }
import ./guessers { awaited_names }

pub view RoundClock(round: ShownRound, attempt: Attempt, ends_at: Moment) {
  <div class="row round-clock">
    <span class="muted">
      <Icon name={icons.timer}/>if attempt is :first { " First guesses" } else { " Second guesses" }
    </span>
    <Countdown ends_at={ends_at}>
      <button class="end" on.click={move_on(round, attempt)}>"Move on"</button>
      <small class="muted">{effect(round, attempt)}</small>
    </Countdown>
  </div>
}

fn effect(round: ShownRound, attempt: Attempt) -> Text {
  names = awaited_names(round, attempt)
  if round.is_every_pair_tried {
    "Moving on skips {names}, who will then sit out."
  } else {
    "A pair hasn't been tried, so moving on calls the round off. {names} will then sit out."
  }
}

// This is an action, like the host's skip and calling off. Awaiting it would dim its button.
action move_on(round: ShownRound, attempt: Attempt) {
  skip if running

  // A pair that has been tried stays so, so a press that wasn't warned can't call the round off.
  if round.is_every_pair_tried or await confirm_call_off(round, reason: effect(round, attempt)) {
    await Server.moves.move_on(round.game_id, round.number, attempt)
  }
}
