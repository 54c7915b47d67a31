// What the host can do about a round that's waiting for someone who has gone quiet.
import icons { Icon }
import widgets/dialog
import widgets/menus
import ../../src/moves
import ../../src/round { Attempt }
import ../../src/rounds { NamedGuesser, ShownRound }
import ./calling_off { confirm_call_off }

pub view StuckMenu(round: ShownRound, attempt: Attempt) {
  live may_call_off = attempt is :first

  if @may_call_off or round.guessers.any(it => it.may_be_skipped) {
    <div class="row">
      <menus.Menu class="ghost small end">
        view label() {
          <Icon name={icons.hourglass}/>
          "Someone gone quiet?"
        }
        for guesser in round.guessers if guesser.may_be_skipped key guesser.seen.id {
          <menus.MenuItem on.click={skip_guesser(round, guesser, attempt)}>
            "Skip {guesser.name}"
          </menus.MenuItem>
        }
        if @may_call_off {
          <menus.MenuItem on.click={call_off(round)}>"Call off the round"</menus.MenuItem>
        }
      </menus.Menu>
    </div>
  }
}

// These are actions so that a second pick is dropped while the first is on its way.
action skip_guesser(round: ShownRound, guesser: NamedGuesser, attempt: Attempt) {
  skip if running

  if await dialog.confirm(
    "Skip {guesser.name}'s {attempt.name} guess?",
    detail: "It counts as a miss.",
    accept: "Skip",
  ) {
    await Server.moves.skip(round.game_id, round.number, attempt, guesser.seen.id)
  }
}

action call_off(round: ShownRound) {
  skip if running

  if await confirm_call_off(round) { await Server.moves.call_off(round.game_id, round.number) }
}
