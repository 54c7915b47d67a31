// Which guesses are right, the host's rulings on them, and what everyone scores.
part of round

// The host owes a ruling on each near spelling, and then it counts or it misses.
pub type Verdict = owed | counts | misses

// What's compared of a spelling in this round.
fn Round.key(self, spelling: Str) -> Text { words.key(spelling, edition: @edition) }

fn Round.is_right(self, answer: Answer?) -> Bool {
  claim result
    == (answer is some(:word(guess))
      and (@key(guess) == @key(@puzzle.word) or @rulings.get(@key(guess)) == :counts))

  some(:word(guess)) = answer else return false
  @key(guess) == @key(@puzzle.word) or @rulings.get(@key(guess)) == :counts
}

fn Round.right_count(self, attempt: Attempt) -> Int {
  @guessers.count(it => @is_right(it.answer(attempt)))
}

fn Round.setter_points(self) -> Int {
  spec all_first_miss = every guesser in @guessers { not @is_right(guesser.first) }
  spec right = @guessers.count(it => @is_right(it.second))
  spec wrong = @guessers.size - right
  claim result == if @stage() is :scored and all_first_miss and right > wrong { 5 } else { 0 }

  has_worked = not @guessers.any(it => @is_right(it.first))
    and @guessers.count(it => @is_right(it.second)) * 2 > @guessers.size
  if @stage() is :scored and has_worked { points.for_setter } else { 0 }
}

fn Round.guesser_points(self, guesser: Guesser) -> Int {
  claim (result > 0)
    == (@stage() is :scored and (@is_right(guesser.first) or @is_right(guesser.second)))

  if @stage() is not :scored { return 0 }
  first = if @is_right(guesser.first) { points.for_first_guess } else { 0 }
  second = if @is_right(guesser.second) { points.for_second_guess } else { 0 }
  first + second
}

// Whatever they say next, someone who solves it from a pair beats someone who needs all three.
pub proof fn solving_early_pays(round: Round, early: Guesser, late: Guesser) {
  require round.stage() is :scored
    and round.is_right(early.first)
    and not round.is_right(late.first)
  claim round.guesser_points(early) > round.guesser_points(late)
}

// The harm would be a setter who is shown to score though someone had the word from two clues, or
// though the trio didn't work for most. This is about what a player is sent, rulings or no rulings.
pub proof fn no_unearned_win(round: Round, viewer_id: Text) {
  spec sight = round.seen_by(viewer_id)
  claim if sight.outcome is some(outcome) and outcome.setter_points > 0 {
    outcome.first_right == 0
      and outcome.second_right * 2 > sight.guessers.size
      and every seen in sight.guessers {
        seen.first.mark == :wrong and seen.first.answer != :word(round.puzzle.word)
      }
  }
}

// The spellings that were guessed and aren't the word, each once, in the order they first come.
fn Round.other_spellings(self) -> List<Text> {
  claim every key: Text {
    @has_key(result, key) == (@was_guessed(key) and key != @key(@puzzle.word))
  }

  var seen = Set.of([@key(@puzzle.word)]), spellings = List<Text>()
  guesses = @guessed_words(:first) + @guessed_words(:second)
  for at, guess in guesses {
    invariant every key: Text {
      seen.has(key) == (key == @key(@puzzle.word) or @has_key(guesses[..at], key))
    }

    invariant every key: Text {
      @has_key(spellings, key) == (key != @key(@puzzle.word) and seen.has(key))
    }

    if seen.add(@key(guess)) { spellings.push(guess) }
  }

  spellings
}

fn Round.guessed_words(self, attempt: Attempt) -> List<Text> {
  claim every guess: Text {
    result.has(guess) == any guesser in @guessers { guesser.answer(attempt) == :word(guess) }
  }

  @guessers.filter_map(guesser => {
    some(:word(guess)) = guesser.answer(attempt) else return none
    some(guess)
  })
}

spec fn Round.has_key(self, spellings: [Text], key: Str) -> Bool {
  any spelling in spellings { @key(spelling) == key }
}

// Whether either of anyone's guesses has this key.
spec fn Round.was_guessed(self, key: Str) -> Bool {
  any guesser in @guessers {
    (guesser.first is some(:word(guess)) and @key(guess) == key)
      or (guesser.second is some(:word(guess)) and @key(guess) == key)
  }
}

// The host is asked about each guess that's near by the latest rules, and about nothing else.
spec fn Round.are_the_near_guesses(self, asked: Map<Text, Verdict>) -> Bool {
  @edition == words.latest
    and (every key, verdict in asked { verdict is :owed and @was_guessed(key) })
    and every guesser in @guessers {
      every attempt: Attempt {
        if guesser.answer(attempt) is some(:word(guess)) {
          asked.has(@key(guess)) == words.is_near(guess, @puzzle.word)
        }
      }
    }
}

fn Round.rulings_to_ask_for(self) -> Map<Text, Verdict> {
  proved require @edition == words.latest
  claim @are_the_near_guesses(result)

  var asked = Map<Text, Verdict>()
  guesses = @guessed_words(:first) + @guessed_words(:second)
  for at, guess in guesses {
    invariant every key, verdict in asked { verdict is :owed and @has_key(guesses, key) }
    invariant every i in 0..at {
      if words.is_near(guesses[i], @puzzle.word) { asked.has(@key(guesses[i])) }
    }

    invariant every other in guesses {
      if asked.has(@key(other)) { words.is_near(other, @puzzle.word) }
    }

    if words.is_near(guess, @puzzle.word) { asked[@key(guess)] = :owed }
  }

  asked
}

// Decides whether a spelling counts, for everyone who used it.
pub fn Round.rule_on(edit self, spelling: Str, does_count: Bool) {
  spec key = (old self).key(spelling)
  spec is_open = not (old @is_called_off) and (old self).are_locked(:second)
  claim succeeds == (is_open and (old self).was_guessed(key) and key != @key(@puzzle.word))
  claim if succeeds {
    @rulings.get(key) == if does_count { Verdict.counts } else { :misses }
  }

  claim @only_settles_rulings_of(old self) and @keeps_edition_of(old self)
  claim every other: Text {
    other == key or @rulings.get(other) == (old @rulings).get(other)
  }

  @check_not_called_off()

  // This comes before the next refusal, which would tell a host who is guessing what was said.
  if not @are_locked(:second) {
    fail calls.invalid("Rulings have to wait until all the second guesses are locked.")
  }

  ruled_key = @key(spelling)
  if not @other_spellings().any(guess => @key(guess) == ruled_key) {
    fail calls.invalid("There's nothing to rule on. That's the word itself, or nobody guessed it.")
  }

  @rulings[ruled_key] = if does_count { :counts } else { :misses }
}
