// Starting a round.
import calls
import random
import server/backend { Now, User }
import server/private_rows { Private }
import ../share/limits { max_rounds, min_players }
import ../share/ring { Ring }
import ./access { Seat }
import ./round { Timer }
import ./state { State }
import ./turns

pub fn next_setter_id(db: State, seat: Seat) -> Text? {
  claim if succeeds and result is some(id) {
    seat.game.player_ids.has(id) and not seat.game.sitting_out_ids.has(id)
  }

  ready_ids = seat.game.in_ids().filter(id => db.puzzles.has((seat.game_id, id)))
  dealt = List.filled_by(db.round_count(seat.game_id), i => access.progress(db, seat, i + 1))
  played = dealt.filter(past => past.stage is not :called_off)
  turns.next_setter(ready_ids, played.map(past => past.setter_id))
}

// The page says which round it means, so that two presses don't deal two puzzles.
export mutation deal(user: User, now: Now, edit db: State, game_id: Text, number: Int) {
  host = access.host_seat(db, user, game_id)
  if number != db.round_count(game_id) + 1 {
    fail calls.invalid("That round has already been dealt.")
  }

  if number > max_rounds {
    fail calls.invalid("A game can have at most {max_rounds} rounds. Start another to play on.")
  }

  if access.is_mid_round(db, host) {
    fail calls.invalid("Finish this round before dealing another.")
  }

  in_ids = host.game.in_ids()
  if in_ids.size < min_players {
    fail calls.invalid(
      "A round needs {min_players} players who are in: a setter and three guessers."
    )
  }

  setter_id = next_setter_id(db, host) else fail calls.invalid("Nobody has a puzzle ready yet.")
  var guesser_ids = in_ids.filter(id => id != setter_id)
  var rng = random.new(Random.bytes(8).load_le64(0))
  rng.shuffle(edit guesser_ids)

  timer = host.game.guess_time.length.map(length => Timer(length, now))
  dealt = access.deal_puzzle(db, host, setter_id, guesser_ids, Ring.all[rng.below(3)], timer)
  db.rounds.insert((game_id, number), Private(game_id, dealt))
  db.puzzles.remove((game_id, setter_id))
}
