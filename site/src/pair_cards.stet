// A card for each pair of clues, with the guessers who were dealt it and what they said.
import icons { Icon }
import ../../share/ring { Ring }
import ../../src/round { Answer, SeenGuess }
import ../../src/rounds { NamedGuesser, ShownRound }
import ./rings { Pair }

pub view PairCards(round: ShownRound) {
  <ul class="pair-cards" aria-label="Pairs">
    for missing in Ring.all.reversed() {
      <li class="without-{missing.name}">
        <Pair clues={round.clues} missing={missing}/>
        for guesser in round.guessers if guesser.seen.missing == missing key guesser.seen.id {
          <GuesserGuesses round={round} guesser={guesser}/>
        }
      </li>
    }
  </ul>
}

view GuesserGuesses(round: ShownRound, guesser: NamedGuesser) {
  <div class="guesser">
    <p class="guesser-name">
      {guesser.name}
      if guesser.is_me { <span class="muted">" (you)"</span> }
      if guesser.seen.points > 0 {
        " " <span class="badge success">"+{guesser.seen.points}"</span>
      }
    </p>
    <Guess label="1st" guess={guesser.seen.first}/>
    if round.guessers.all(it => it.seen.first.is_locked) {
      <Guess label="2nd" guess={guesser.seen.second}/>
    }
  </div>
}

view Guess(label: Str, guess: SeenGuess) {
  <p class="guess" class.right={guess.mark == :right}>
    <small>"{label} "</small>
    if guess.answer is some(answer) {
      <AnswerText answer={answer}/>
    } else if guess.is_locked {
      <span class="locked"><Icon name={icons.lock}/>"Locked"</span>
    } else {
      <em>"No guess yet"</em>
    }
    match guess.mark {
      some(:right) => <Icon name={icons.check} role="img" aria-label="Right"/>
      some(:wrong) => <Icon name={icons.x} class="wrong" role="img" aria-label="Wrong"/>
      some(:near) => <Icon name={icons.scale} role="img" aria-label="Waiting for a ruling"/>
      none => {}
    }
  </p>
}

view AnswerText(answer: Answer) {
  match answer {
    :word(word) => <span class="said">{word}</span>
    :passed => <em>"Passed"</em>
    :skipped => <em>"Skipped"</em>
  }
}
