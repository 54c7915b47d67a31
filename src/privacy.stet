// Proves that a round's secrets make no difference to a player at any of the ways into a saved
// round, which main.stet lists. Nothing calls this code.
import calls { Edit }
import server/backend { Now, User }
import server/private_rows { Private }
import ./access { Seat }
import ./moves
import ./puzzles { PuzzleText }
import ./round { Attempt, Round }
import ./state { State }
import ./word_ideas

// Two versions of one saved round, which this user mustn't be able to tell apart.
pub type Worlds { user: User, game_id: Text, number: Int, one: Round, other: Round }
  claim @one.differs_only_in_secrets(@other, @user.id)

fn Worlds.saved_in(self, db: State) -> (State, State) {
  claim differ_only_in_rounds(result.0, result.1)
  claim every id: Text { result.0.round_count(id) == result.1.round_count(id) }
  claim identical(result.0.round_at(@game_id, @number), some(@one))
  claim identical(result.1.round_at(@game_id, @number), some(@other))
  claim every key: (Text, Int) {
    key == (@game_id, @number) or identical(result.0.rounds.row(key), result.1.rounds.row(key))
  }

  var a = copy db, b = copy db
  a.rounds.put((@game_id, @number), Private(@game_id, copy @one))
  b.rounds.put((@game_id, @number), Private(@game_id, copy @other))
  (a, b)
}

spec fn differ_only_in_rounds(a: State, b: State) -> Bool {
  identical(a.names, b.names)
    and identical(a.games, b.games)
    and identical(a.game_names, b.game_names)
    and identical(a.starts, b.starts)
    and identical(a.puzzles, b.puzzles)
}

// How a call ended.
type Response<T, E> = replied(T) | refused(E)

fn response<T, E>(call: fn() -> T fails E) -> Response<T, E> {
  :replied(call() catch refusal { return :refused(refusal) })
}

// A query gets the same Sight, Progress and words in both worlds, or the same refusal.
pub fn reads_keep_secrets(db: State, worlds: Worlds, seat: Seat, number: Int) -> ProofOnly<Bool>
    fails nothing {
  claim result

  if seat.player_id != worlds.user.id { return proof_only(true) }
  (a, b) = worlds.saved_in(db)
  proof round.secrets_change_no_sight(worlds.one, worlds.other, worlds.user.id)
  proof round.secrets_change_no_progress(worlds.one, worlds.other, worlds.user.id)
  sight_a = response(() => access.sight(a, seat, number))
  sight_b = response(() => access.sight(b, seat, number))
  progress_a = response(() => access.progress(a, seat, number))
  progress_b = response(() => access.progress(b, seat, number))
  words_a = access.seen_words(a, seat)
  words_b = access.seen_words(b, seat)
  proof_only(
    identical(sight_a, sight_b)
      and identical(progress_a, progress_b)
      and identical(words_a, words_b)
  )
}

// ## Moves

// Whether a call gets the same reply in both worlds or is refused in the same words, and copies
// nothing from the round to another table.
fn goes_alike<T, E>(
  db: State,
  worlds: Worlds,
  call: fn(edit State) -> T fails E,
) -> ProofOnly<Bool> {
  var (a, b) = worlds.saved_in(db)
  in_a = response(() => call(edit a))  // allow(lost-edit): only the proof reads it.
  in_b = response(() => call(edit b))  // allow(lost-edit): only the proof reads it.
  proof_only(identical(in_a, in_b) and differ_only_in_rounds(a, b))
}

// The round that a move names and the time when it's made, which may be any.
pub data Target { game_id: Text, number: Int, now: Now }

pub fn guess_keeps_secrets(
  db: State,
  worlds: Worlds,
  at: Target,
  attempt: Attempt,
  word: Text,
) -> ProofOnly<Bool> fails nothing {
  claim result

  goes_alike(
    db,
    worlds,
    world => moves.guess(worlds.user, at.now, edit world, at.game_id, at.number, attempt, word),
  )
}

pub fn pass_keeps_secrets(
  db: State,
  worlds: Worlds,
  at: Target,
  attempt: Attempt,
) -> ProofOnly<Bool> fails nothing {
  claim result

  goes_alike(
    db,
    worlds,
    world => moves.pass(worlds.user, at.now, edit world, at.game_id, at.number, attempt),
  )
}

pub fn skip_keeps_secrets(
  db: State,
  worlds: Worlds,
  at: Target,
  attempt: Attempt,
  id: Text,
) -> ProofOnly<Bool> fails nothing {
  claim result

  goes_alike(
    db,
    worlds,
    world => moves.skip(worlds.user, at.now, edit world, at.game_id, at.number, attempt, id),
  )
}

pub fn rule_on_keeps_secrets(
  db: State,
  worlds: Worlds,
  at: Target,
  spelling: Text,
  counts: Bool,
) -> ProofOnly<Bool> fails nothing {
  claim result

  goes_alike(
    db,
    worlds,
    world => moves.rule_on(worlds.user, edit world, at.game_id, at.number, spelling, counts),
  )
}

pub fn call_off_keeps_secrets(db: State, worlds: Worlds, at: Target) -> ProofOnly<Bool>
    fails nothing {
  claim result

  goes_alike(db, worlds, world => moves.call_off(worlds.user, edit world, at.game_id, at.number))
}

pub fn move_on_keeps_secrets(
  db: State,
  worlds: Worlds,
  at: Target,
  attempt: Attempt,
) -> ProofOnly<Bool> fails nothing {
  claim result

  proof round.secrets_change_no_progress(worlds.one, worlds.other, worlds.user.id)
  goes_alike(
    db,
    worlds,
    world => moves.move_on(worlds.user, at.now, edit world, at.game_id, at.number, attempt),
  )
}

// ## Used words
// Trying a word in a puzzle mustn't be a way to test a guess.

// The words that the user sees in each world, which are all that these exports read of a round.
fn Worlds.seen_words(self, db: State, game_id: Str) -> (List<Text?>, List<Text?>) {
  claim identical(result.0, result.1)

  (a, b) = @saved_in(db)
  seat = access.seat(db, @user, game_id) catch _ { return ([], []) }
  (access.seen_words(a, seat), access.seen_words(b, seat))
}

// `goes_alike`, for a call that reads those words.
fn goes_alike_with_words<T, E>(
  db: State,
  worlds: Worlds,
  game_id: Str,
  call: fn(edit State) -> T fails E,
) -> ProofOnly<Bool> {
  // This is called for its claim alone. The prover then knows that the two lists are identical,
  // which it can't always work out in the middle of `call`.
  _ = worlds.seen_words(db, game_id)
  goes_alike(db, worlds, call)
}

pub fn write_keeps_secrets(
  db: State,
  worlds: Worlds,
  game_id: Text,
  typed: PuzzleText,
) -> ProofOnly<Bool> fails nothing {
  claim result

  goes_alike_with_words(
    db,
    worlds,
    game_id,
    world => puzzles.write(worlds.user, edit world, game_id, typed),
  )
}

pub fn revise_keeps_secrets(
  db: State,
  worlds: Worlds,
  game_id: Text,
  change: Edit<PuzzleText>,
) -> ProofOnly<Bool> fails nothing {
  claim result

  goes_alike_with_words(
    db,
    worlds,
    game_id,
    world => puzzles.revise(worlds.user, edit world, game_id, change),
  )
}

pub fn notice_keeps_secrets(db: State, worlds: Worlds, game_id: Text) -> ProofOnly<Bool>
    fails nothing {
  claim result

  goes_alike_with_words(
    db,
    worlds,
    game_id,
    world => puzzles.repeated_round(worlds.user, world, game_id),
  )
}

pub fn ideas_keep_secrets(db: State, worlds: Worlds, game_id: Text) -> ProofOnly<Bool>
    fails nothing {
  claim result

  goes_alike_with_words(
    db,
    worlds,
    game_id,
    world => word_ideas.unused(worlds.user, world, game_id),
  )
}
