// One puzzle, from the deal to the last guess. A Round's secrets are private fields, so other
// modules can move it on, but can only read it as one player sees it.
//
// Some questions are answered three times on purpose, so that a slip in one is caught by another:
// - The game runs on this file, scoring, moving_on and sight, as with `are_locked(:first)`.
// - The store's rules use round_changes, as with `store_has_every_first_guess`.
// - The claims use round_specs, as with `spec_awaits_a_first_guess`. The parts secrecy and earnings
//   are proofs about what a player sees.
part earnings
part moving_on
part round_changes
part round_specs
part scoring
part secrecy
part sight

import calls
import server/store
import ../share/points
import ../share/ring { Clues, Ring }
import ./puzzle { Puzzle }
import ./words

pub type Attempt = first | second

// A guesser can pass, and one who has gone quiet can be skipped.
pub type Answer = word(Text) | passed | skipped

// An answer is none until it's locked.
data Guesser { id: Text, missing: Ring, first: Answer? = none, second: Answer? = none }

fn Guesser.answer(self, attempt: Attempt) -> Answer? {
  if attempt is :first { @first } else { @second }
}

// How long each guess has, and when the time is up for the latest one to have begun.
pub data Timer { length: Duration, ends_at: Moment }

pub fn Timer.new(length: Duration, now: Moment) -> Timer { Timer { length, ends_at: now + length } }

pub type Round {
  pub readonly setter_id: Text,
  puzzle: Puzzle,
  guessers: List<Guesser>,
  rulings: Map<Text, Verdict> = Map(),  // by the spelling's `Round.key`
  pub readonly is_called_off: Bool = false,
  pub readonly timer: Timer? = none,  // none if it was dealt with no clock

  // The spelling rules that its guesses are judged by. Nothing is judged until the last second
  // guess, which sets this to the latest for good, so a deal can leave it at its default. That has
  // to be `:first`, since a round that was saved before there were editions opens with it.
  edition: words.Edition = :first,
}
  // Every function that makes or changes a Round has to prove these, so a skip does too.
  claim cover_all_pairs(@guessers)
  claim @guessers.all(guesser => guesser.id != @setter_id)

  // allow(slow-guard): a round has at most 11 guessers.
  claim every i in 0..@guessers.size {
    every j in 0..i { @guessers[i].id != @guessers[j].id }
  }

pub Round is store.Row

pub fn Round.guesser_ids(self) -> List<Text> { @guessers.map(it => it.id) }

// A pair is covered by a guesser who has tried it or still can, so not by one who was skipped. This
// holds from the deal on, while `is_every_pair_tried` waits for their answers.
fn cover_all_pairs(guessers: [Guesser]) -> Bool {
  guessers.any(it => it.covers(:red))
    and guessers.any(it => it.covers(:gold))
    and guessers.any(it => it.covers(:blue))
}

fn Guesser.covers(self, missing: Ring) -> Bool { @missing == missing and @first != :skipped }

// This doesn't use `covers`, since the code that refuses a skip does.
pub proof fn no_pair_goes_untried(round: Round, missing: Ring) {
  claim any guesser in round.guessers { guesser.missing == missing and guesser.first != :skipped }
}

// Hands the pairs out in turn, beginning with the one that leaves out `first_missing`. The caller
// shuffles the guessers, and picks that ring at random.
pub fn deal(
  setter_id: Text,
  puzzle: Puzzle,
  guesser_ids: [Text],
  first_missing: Ring,
  timer: Timer? = none,
) -> Round {
  require guesser_ids.size >= 3 and not guesser_ids.has(setter_id)
  require Set.of(guesser_ids).size == guesser_ids.size
  claim result.setter_id == setter_id and result.is_dealt_from(puzzle) and result.is_unplayed()
  claim result.guesser_ids() == guesser_ids and result.timer == timer

  // Any three guessers in a row have three different pairs.
  claim every i in 0..guesser_ids.size {
    every j in i + 1..min(i + 3, guesser_ids.size) {
      result.guessers[i].missing != result.guessers[j].missing
    }
  }

  guessers = List.filled_by(guesser_ids.size, i => Guesser {
    id: guesser_ids[i],
    missing: ring_at((Int(first_missing) + i) % 3),
  })

  prove every ring: Ring {
    guessers[0].covers(ring) or guessers[1].covers(ring) or guessers[2].covers(ring)
  }

  Round { setter_id, puzzle, guessers, timer }
}

table ring_at(position: Int) -> Ring {
  0    => :red
  1    => :gold
  else => :blue
}

fn Round.are_locked(self, attempt: Attempt) -> Bool {
  // The claims about secrets and scores lean on this, so it has one of its own.
  claim result == every guesser in @guessers {
    guesser.first is not none and (attempt is :first or guesser.second is not none)
  }

  @guessers.all(it => it.first is not none and it.answer(attempt) is not none)
}

pub type Stage = first_guesses | second_guesses | rulings | scored | called_off

fn Round.stage(self) -> Stage {
  claim (result is :scored)
    == (not @is_called_off
      and @are_locked(:second)
      and every _, verdict in @rulings { verdict is not :owed })

  if @is_called_off { return :called_off }
  if not @are_locked(:first) { return :first_guesses }
  if not @are_locked(:second) { return :second_guesses }
  if @rulings.any((_, verdict) => verdict is :owed) { :rulings } else { :scored }
}

// The guess that's being made now, or none if the guessing is over.
fn Round.open_attempt(self) -> Attempt? {
  match @stage() {
    :first_guesses => :first
    :second_guesses => :second
    else => none
  }
}

fn Round.ends_at(self) -> Moment? {
  if @open_attempt() is none { none } else { @timer?.ends_at }
}

// Whether this player has a guess to make now.
fn Round.awaits(self, player_id: Str) -> Bool {
  attempt = @open_attempt() else return false
  @guessers.any(it => it.id == player_id and it.answer(attempt) is none)
}

// Locks a guesser's answer. The caller says which guess it is, so that a first guess that arrives
// late isn't taken for the second.
pub fn Round.lock(edit self, guesser_id: Str, attempt: Attempt, answer: Answer, now: Moment) {
  claim succeeds == (old self).may_lock(guesser_id, attempt, answer)
  claim if succeeds and @are_locked(:second) { @are_the_near_guesses(@rulings) }
  claim @keeps_deal_of(old self) and @keeps_guesses_of(old self)
  claim @waited_for_first_guesses(old self) and @decides_nothing_since(old self)
  claim @waited_to_rule(old self) and @only_settles_rulings_of(old self)
  claim @keeps_time_of(old self, now) and @keeps_edition_of(old self)
  claim if answer is not :skipped { @has_only_guesses_by(old self, guesser_id) }
  claim if answer is :skipped { @has_only_skips_since(old self) }
  claim if succeeds {
    any guesser in @guessers {
      guesser.id == guesser_id and guesser.answer(attempt) == answer
    }
  }

  @check_not_called_off()
  at = @guessers.find_where(it => it.id == guesser_id)
    else fail calls.forbidden("Only this round's guessers have a guess.")
  if @guessers[at].answer(attempt) is not none {
    fail calls.invalid("That guess is already locked, so it can't be changed.")
  }

  if attempt is :second and not @are_locked(:first) {
    fail calls.invalid("Second guesses begin when all the first ones are locked.")
  }

  if answer is :skipped and attempt is :first and not @shares_pair(@guessers[at]) {
    fail calls.invalid(
      "Nobody else has that pair, and every pair has to be tried. Wait, or call the round off."
    )
  }

  match attempt {
    :first => @guessers[at].first = answer
    :second => @guessers[at].second = answer
  }

  @begin_step_after(attempt, now)
}

// The last first guess starts the time for the second, and the last second guess asks for rulings.
fn Round.begin_step_after(edit self, attempt: Attempt, now: Moment) {
  claim identical(self, Round { ..old self, timer: @timer, rulings: @rulings, edition: @edition })

  if attempt is :first and @are_locked(:first) and @timer is some(timer) {
    @timer = Timer(timer.length, now)
  }

  if @are_locked(:second) {
    @edition = words.latest
    @rulings = @rulings_to_ask_for()
  }
}

// Refusing every guess would keep all the other rules.
spec fn Round.may_lock(self, guesser_id: Str, attempt: Attempt, answer: Answer) -> Bool {
  not @is_called_off and any guesser in @guessers {
    guesser.id == guesser_id and match attempt {
      :first => guesser.first is none
        and (answer is not :skipped or any other in @guessers {
          other.id != guesser_id and other.missing == guesser.missing and other.first != :skipped
        })
      :second => guesser.second is none and not @spec_awaits_a_first_guess()
    }
  }
}

fn Round.check_not_called_off(self) {
  if @is_called_off { fail calls.invalid("Someone has called this round off.") }
}

// Whether someone else covers this guesser's pair.
fn Round.shares_pair(self, guesser: Guesser) -> Bool {
  @guessers.any(other => other.id != guesser.id and other.covers(guesser.missing))
}

fn Round.can_skip(self, guesser_id: Str) -> Bool {
  guesser = @guessers.first_where(it => it.id == guesser_id) else return false
  @awaits(guesser_id) and (@are_locked(:first) or @shares_pair(guesser))
}

// Once the first guesses are shown it's too late, or a host could cancel a result that they didn't
// like. From then on, any guesser who has gone quiet can be skipped.
pub fn Round.call_off(edit self) {
  claim succeeds == (old self).spec_awaits_a_first_guess()
  claim if succeeds { @is_called_off }
  claim @waited_to_rule(old self)

  if @are_locked(:first) {
    fail calls.invalid("The first guesses are in, so this round stands.")
  }

  @is_called_off = true
}
