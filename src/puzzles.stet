// The puzzle that a player has waiting in a game. Everyone writes theirs at the same time, so that
// nobody sits idle while one setter thinks.
import calls { Edit, Seen }
import server/backend { User }
import server/private_rows { Private }
import ./access { Seat }
import ./puzzle { Puzzle }
import ./state { State }
import ./used_words
import ./words

pub type PuzzleText = puzzle.PuzzleText

export query mine(user: User, db: State, game_id: Text) -> PuzzleText? {
  access.own_puzzle(db, access.seat(db, user, game_id)).map(saved => saved.text())
}

// The latest round that had the word of the user's waiting puzzle, if any did.
export query repeated_round(user: User, db: State, game_id: Text) -> Int? {
  claim if succeeds {
    if db.puzzle_of(game_id, user.id) is some(saved) {
      used_words.is_latest_use(result, db, game_id, user.id, saved.word)
    } else {
      result is none
    }
  }

  // The harm would be sending someone off to change a word that the round didn't have.
  claim if succeeds and result is some(number) {
    db.puzzle_of(game_id, user.id) is some(saved)
      and db.round_at(game_id, number) is some(played)
      and played.has_word(saved.word)
  }

  seat = access.seat(db, user, game_id)
  waiting = try access.own_puzzle(db, seat)
  used_words.latest_round(db, seat, waiting.word)
}

export mutation write(user: User, edit db: State, game_id: Text, typed: PuzzleText) {
  claim if fails { identical(db, old db) } else { has_unused_word(db, game_id, user.id) }

  seat = access.open_seat(db, user, game_id)
  if db.puzzles.has((game_id, user.id)) {
    fail calls.invalid("You already have a puzzle waiting. Edit that one, or take it back.")
  }

  written = read_unused(db, seat, typed)
  db.puzzles.insert((game_id, user.id), Private(seat.player_id, written))
}

// An edit that arrives after the deal is refused, or a puzzle that's been played would wait again.
export mutation revise(
  user: User,
  edit db: State,
  game_id: Text,
  change: Edit<PuzzleText>,
) -> PuzzleText {
  claim if fails { identical(db, old db) } else { has_unused_word(db, game_id, user.id) }

  seat = access.open_seat(db, user, game_id)
  revised = read_unused(db, seat, change.over(waiting_puzzle(db, seat)))
  db.puzzles.put((game_id, user.id), Private(user.id, copy revised))
  revised.text()
}

export mutation take_back(user: User, edit db: State, game_id: Text, seen: Seen<PuzzleText>) {
  seen.check_unchanged(waiting_puzzle(db, access.open_seat(db, user, game_id)))
  db.puzzles.remove((game_id, user.id))
}

// The word is checked first, so that nobody mends the clues for one that they can't have.
fn read_unused(db: State, seat: Seat, typed: PuzzleText) -> Puzzle {
  claim if succeeds {
    used_words.is_unused(db, seat.game_id, seat.player_id, result.word)
  }

  check_unused(db, seat, words.read(typed.word, "word"))
  puzzle.read(typed)
}

fn check_unused(db: State, seat: Seat, word: Str) {
  claim succeeds == used_words.is_unused(db, seat.game_id, seat.player_id, word)

  // The harm would be turning a word down for a round that didn't have it.
  claim if fails refusal {
    any number in 1..=db.round_count(seat.game_id) {
      refusal.message == "That was the word in round {number}. Pick another."
        and used_words.is_latest_use(number, db, seat.game_id, seat.player_id, word)
        and db.round_at(seat.game_id, number) is some(played)
        and played.has_word(word)
    }
  }

  number = used_words.latest_round(db, seat, word) else return
  fail calls.invalid("That was the word in round {number}. Pick another.", field: "word")
}

spec fn has_unused_word(db: State, game_id: Str, writer_id: Str) -> Bool {
  db.puzzle_of(game_id, writer_id) is some(saved)
    and used_words.is_unused(db, game_id, writer_id, saved.word)
}

fn waiting_puzzle(db: State, seat: Seat) -> PuzzleText {
  saved = access.own_puzzle(db, seat)
    else fail calls.invalid("That puzzle isn't waiting any more. It has been dealt or taken back.")
  saved.text()
}
