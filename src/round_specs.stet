// What the claims about a round have in common, here and in other modules. None of this runs. It
// doesn't use the round's other functions, so that a slip in one can't change what's claimed.
part of round

spec fn Round.spec_awaits_a_first_guess(self) -> Bool {
  any guesser in @guessers { guesser.first is none }
}

spec fn Round.spec_awaits_a_second_guess(self) -> Bool {
  any guesser in @guessers { guesser.second is none }
}

// The word, if this player set it or no guess is left to make.
pub spec fn Round.word_known_to(self, viewer_id: Str) -> Text? {
  is_out = not @spec_awaits_a_first_guess() and not @spec_awaits_a_second_guess()
  if is_out or viewer_id == @setter_id { @puzzle.word } else { none }
}

// For the claims about used words.
pub spec fn Round.has_word(self, word: Str) -> Bool { words.is_same(@puzzle.word, word) }
