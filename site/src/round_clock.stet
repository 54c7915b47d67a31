// The time that's left for a guess.
import icons { Icon }
import ../../src/round { Attempt }
import ./countdown { Countdown }

pub view RoundClock(attempt: Attempt, ends_at: Moment) {
  <div class="row round-clock">
    <span class="muted"><Icon name={icons.timer}/>" Time for {attempt.name} guesses"</span>
    <Countdown ends_at={ends_at}></Countdown>
  </div>
}
