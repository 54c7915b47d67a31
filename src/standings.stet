// A game's scores. They're added up from its rounds each time, so they can't drift from them.
import fields
import ./access { Seat }
import ./account
import ./round { Sight }
import ./state { State }

pub data Standing {
  key id: Text,
  name: Text,
  place: Int = 1,
  first_guesses: Int = 0,
  second_guesses: Int = 0,
  puzzles_won: Int = 0,
  points: Int = 0,
}

pub Standing is fields.Fields

// The leader comes first. Players with equal points share a place, and stay in the order they
// joined.
pub fn of_game(db: State, seat: Seat) -> List<Standing> {
  var standings = seat.game.player_ids.map(id => Standing { id, name: account.name_of(db, id) })
  for number in 1..=db.round_count(seat.game_id) {
    sight = access.sight(db, seat, number)
    if sight.progress.stage is not :scored { continue }
    for edit standing in standings { standing.add_round(sight) }
  }

  standings
    .map(it => Standing { ..it, place: 1 + standings.count(other => other.points > it.points) })
    .sorted_by(it => it.place)
}

fn Standing.add_round(edit self, sight: Sight) {
  if sight.progress.setter_id == @id
      and sight.outcome is some(outcome)
      and outcome.setter_points > 0 {
    @puzzles_won += 1
    @points += outcome.setter_points
  }

  guesser = sight.guessers.first_where(it => it.id == @id) else return
  if guesser.first.mark == :right { @first_guesses += 1 }
  if guesser.second.mark == :right { @second_guesses += 1 }
  @points += guesser.points
}
