// The puzzle that a player has waiting in a game. Everyone writes theirs at the same time, so that
// nobody sits idle while one setter thinks.
import calls { Edit, Seen }
import server/backend { User }
import server/private_rows { Private }
import ./access
import ./puzzle
import ./state { State }

pub type PuzzleText = puzzle.PuzzleText

export query mine(user: User, db: State, game_id: Text) -> PuzzleText? {
  access.own_puzzle(db, access.seat(db, user, game_id)).map(saved => saved.text())
}

export mutation write(user: User, edit db: State, game_id: Text, typed: PuzzleText) {
  seat = access.open_seat(db, user, game_id)
  if db.puzzles.has((game_id, user.id)) {
    fail calls.invalid("You already have a puzzle waiting. Edit that one, or take it back.")
  }

  db.puzzles.insert((game_id, user.id), Private(seat.player_id, puzzle.read(typed)))
}

// An edit that arrives after the deal is refused, or a puzzle that's been played would wait again.
export mutation revise(
  user: User,
  edit db: State,
  game_id: Text,
  change: Edit<PuzzleText>,
) -> PuzzleText {
  saved = waiting_puzzle(db, user, game_id)
  revised = puzzle.read(change.over(saved))
  db.puzzles.put((game_id, user.id), Private(user.id, copy revised))
  revised.text()
}

export mutation take_back(user: User, edit db: State, game_id: Text, seen: Seen<PuzzleText>) {
  seen.check_unchanged(waiting_puzzle(db, user, game_id))
  db.puzzles.remove((game_id, user.id))
}

fn waiting_puzzle(db: State, user: User, game_id: Str) -> PuzzleText {
  saved = access.own_puzzle(db, access.open_seat(db, user, game_id))
    else fail calls.invalid("That puzzle isn't waiting any more. It has been dealt or taken back.")
  saved.text()
}
