// Who has made a round's open guess, and who is still awaited.
import ../../src/round { Attempt, SeenGuess }
import ../../src/rounds { NamedGuesser, ShownRound }

pub fn guess_of(guesser: NamedGuesser, attempt: Attempt) -> SeenGuess {
  if attempt is :first { guesser.seen.first } else { guesser.seen.second }
}

// As in "Bo, Cy".
pub fn awaited_names(round: ShownRound, attempt: Attempt) -> Text {
  round.guessers.filter(it => not guess_of(it, attempt).is_locked).map(it => it.name).join(", ")
}
