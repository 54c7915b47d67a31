// What a player is asked to do while the guessing goes on.
import icons { Icon }
import widgets/dialog
import ../../share/points
import ../../src/moves
import ../../src/round { Attempt }
import ../../src/rounds { ShownRound }
import ./guessers { awaited_names, guess_of }
import ./layout { Field }

pub view GuessPanel(round: ShownRound, attempt: Attempt) {
  live mine = round.guessers.first_where(it => it.is_me).map(me => guess_of(me, attempt))

  <div class="stack panel">
    <div class="stack" aria-live="polite">
      if @mine is some(guess) and not guess.is_locked {
        <Question attempt={attempt}/>
      } else {
        <Waiting round={round} has_guessed={@mine is not none} attempt={attempt}/>
      }
    </div>
    if @mine is some(guess) and not guess.is_locked {
      <GuessForm round={round} attempt={attempt} key={attempt}/>
    } else {
      <p class="status primary">"Waiting for {awaited_names(round, attempt)}"</p>
    }
  </div>
}

view Question(attempt: Attempt) {
  match attempt {
    :first => {
      <h2>"What links these two?"</h2>
      <p class="muted">
        "There's a third clue that you can't see yet. Get the word without it for {points.for_first_guess} points. Don't say your clues aloud."
      </p>
    }
    :second => {
      <h2>"Now try all three"</h2>
      <p class="muted">
        "Nobody has been told if they were right, so you can stick or switch. This guess is worth {points.for_second_guess} points."
      </p>
    }
  }
}

view Waiting(round: ShownRound, has_guessed: Bool, attempt: Attempt) {
  if has_guessed {
    <h2>"You're locked in"</h2>
    <p class="muted">
      if attempt is :first {
        "The third clue comes when everyone has guessed."
      } else {
        "The word comes when everyone has guessed."
      }
    </p>
  } else if round.is_setter {
    <h2>"Keep a straight face"</h2>
    <p class="muted">
      if attempt is :first {
        "Each guesser has two of your clues. You need them all to miss."
      } else {
        "Everyone has all three clues now. You need most of them to get it."
      }
    </p>
  } else {
    <h2>
      if round.is_sitting_out { "You're watching" } else { "You're in from the next round" }
    </h2>
    <p class="muted">"This one was dealt without you. You can write your puzzle meanwhile."</p>
  }
}

view GuessForm(round: ShownRound, attempt: Attempt) {
  <form on.submit={await Server.moves.guess(round.game_id, round.number, attempt, form)}>
    <Field
      label="Your {attempt.name} guess"
      class="guess-field"
      name="word"
      required
      autocomplete="off"
    />
    <div class="row">
      <button class="primary"><Icon name={icons.lock}/>"Lock it in"</button>
      <button
        type="button"
        class="ghost"
        on.click={await pass(round.game_id, round.number, attempt)}
      >
        "Pass"
      </button>
    </div>
  </form>
}

// This asks first, since the second guess's button appears just where the first one's was.
fn pass(game_id: Text, number: Int, attempt: Attempt) {
  if await dialog.confirm(
    "Pass on your {attempt.name} guess?",
    detail: "It counts as a miss, and can't be undone.",
    accept: "Yes, pass",
    is_destructive: true,
  ) {
    await Server.moves.pass(game_id, number, attempt)
  }
}
