// What players and their host do to the round that's being played. Each call names the round, and
// the guess, that was on the screen, so that one that arrives late can't land on the next.
import calls
import server/backend { Now, User }
import server/private_rows { Private }
import ./access { Seat }
import ./round { Answer, Attempt, Round }
import ./state { State }
import ./words

export mutation guess(
  user: User,
  now: Now,
  edit db: State,
  game_id: Text,
  number: Int,
  attempt: Attempt,
  word: Text,
) {
  lock_own(
    edit db,
    access.open_seat(db, user, game_id),
    number,
    attempt,
    :word(words.read(word, "word")),
    now,
  )
}

export mutation pass(
  user: User,
  now: Now,
  edit db: State,
  game_id: Text,
  number: Int,
  attempt: Attempt,
) {
  lock_own(edit db, access.open_seat(db, user, game_id), number, attempt, :passed, now)
}

fn lock_own(
  edit db: State,
  seat: Seat,
  number: Int,
  attempt: Attempt,
  answer: Answer,
  now: Moment,
) {
  var current = round_in_play(db, seat, number)
  current.lock(seat.player_id, attempt, answer, now)
  save(edit db, seat.game_id, number, current)
}

export mutation rule_on(
  user: User,
  edit db: State,
  game_id: Text,
  number: Int,
  spelling: Text,
  does_count: Bool,
) {
  host = access.host_seat(db, user, game_id)
  var current = round_in_play(db, host, number)
  current.rule_on(spelling, does_count)
  save(edit db, game_id, number, current)
}

export mutation skip(
  user: User,
  now: Now,
  edit db: State,
  game_id: Text,
  number: Int,
  attempt: Attempt,
  guesser_id: Text,
) {
  host = access.host_seat(db, user, game_id)
  var current = round_in_play(db, host, number)
  current.lock(guesser_id, attempt, :skipped, now)
  save(edit db, game_id, number, current)
}

export mutation call_off(user: User, edit db: State, game_id: Text, number: Int) {
  host = access.host_seat(db, user, game_id)
  var current = round_in_play(db, host, number)
  current.call_off()
  save(edit db, game_id, number, current)
}

// Whoever is still awaited sits out. If the round refuses the press, that isn't saved either.
export mutation move_on(
  user: User,
  now: Now,
  edit db: State,
  game_id: Text,
  number: Int,
  attempt: Attempt,
) {
  claim if succeeds {
    (old db).round_at(game_id, number) is some(was)
      and db.round_at(game_id, number) is some(moved)
      and moved.is_moved_on_from(was, now)
  }

  seat = access.open_seat(db, user, game_id)
  var current = round_in_play(db, seat, number)
  db.games.put(game_id, seat.game.with_sitting_out(current.progress().awaited_ids))
  current.move_on(attempt, now)
  save(edit db, game_id, number, current)
}

fn round_in_play(db: State, seat: Seat, number: Int) -> Round {
  saved = access.saved_round(db, seat, number)
  if number != db.round_count(seat.game_id) {
    fail calls.invalid("That round is over, and another has been dealt.")
  }

  saved
}

// A round is sealed as its game's, so that only access.stet can open it again.
fn save(edit db: State, game_id: Str, number: Int, take moved: Round) {
  db.rounds.put((game_id, number), Private(game_id, moved))
}
