// A game's scores. They're added up from its rounds each time, so they can't drift from them.
import fields
import ./access { Seat }
import ./game_names
import ./round { Round, Sight }
import ./state { State }

pub data Standing {
  key id: Text,
  name: Text,
  place: Int = 1,
  first_guesses: Int = 0,
  second_guesses: Int = 0,
  puzzles_won: Int = 0,
  points: Int = 0,
}

pub Standing is fields.Fields

// The leader comes first. Players with equal points share a place, and stay in the order they
// joined.
pub fn of_game(db: State, seat: Seat) -> List<Standing> {
  claim if succeeds {
    are_standings_of(result, db, seat.game_id, seat.game.player_ids)
  }

  var standings =
    seat.game.player_ids.map(id => Standing { id, name: game_names.name_of(db, seat.game_id, id) })
  for done in 0..db.round_count(seat.game_id) {
    invariant standings.map(it => it.id) == seat.game.player_ids
    invariant every standing in standings { standing.adds_up(db, seat.game_id, done) }

    sight = access.sight(db, seat, done + 1)
    spec saved = db.round_at(seat.game_id, done + 1)
    proof {
      if saved is some(played) { round.everyone_sees_the_earnings(played, seat.player_id) }
    }

    spec earlier = standings
    for at, edit standing in standings {
      invariant standings.size == earlier.size
      invariant every i in at..standings.size { identical(standings[i], earlier[i]) }
      invariant every i in 0..at {
        standings[i].id == earlier[i].id and standings[i].adds_up(db, seat.game_id, done + 1)
      }

      standing.add_round(sight)
      prove saved is some(played) and standing.is_one_round_on_from(earlier[at], played)
      proof one_more_round_adds_up(standing, earlier[at], db, seat.game_id, done)
    }
  }

  ranked(standings)
}

fn ranked(standings: [Standing]) -> List<Standing> {
  claim are_ranked(result)
  claim is_permutation(result.map(it => it.id), standings.map(it => it.id))
  claim every it in result {
    any was in standings { it == Standing { ..was, place: it.place } }
  }

  standings
    .map(it => Standing { ..it, place: 1 + standings.count(other => other.points > it.points) })
    .sorted_by(it => -it.points)
}

fn Standing.add_round(edit self, sight: Sight) {
  claim @id == old @id
  claim every played: Round {
    if sight.shows_earnings_of(played) { @is_one_round_on_from(old self, played) }
  }

  if sight.progress.stage is not :scored { return }
  if sight.progress.setter_id == @id
      and sight.outcome is some(outcome)
      and outcome.setter_points > 0 {
    @puzzles_won += 1
    @points += outcome.setter_points
  }

  guesser = sight.guessers.first_where(it => it.id == @id) else return
  if guesser.first.mark == :right { @first_guesses += 1 }
  if guesser.second.mark == :right { @second_guesses += 1 }
  @points += guesser.points
}

// ## What the standings have to be

// Each player is listed once, with what the saved rounds earned them, in order of their points.
pub spec fn are_standings_of(
  standings: [Standing],
  db: State,
  game_id: Str,
  player_ids: [Text],
) -> Bool {
  is_permutation(standings.map(it => it.id), player_ids)
    and (every standing in standings { standing.adds_up(db, game_id, db.round_count(game_id)) })
    and are_ranked(standings)
}

// Whether this is what the player has earned in the game's first `count` rounds.
spec fn Standing.adds_up(self, db: State, game_id: Str, count: Int) -> Bool {
  @first_guesses == rounds_where(db, game_id, count, it => it.is_solved_by(@id, :first))
    and @second_guesses == rounds_where(db, game_id, count, it => it.is_solved_by(@id, :second))
    and @puzzles_won == rounds_where(db, game_id, count, it => it.is_won_by(@id))
    and @points == 3 * @first_guesses + 2 * @second_guesses + 5 * @puzzles_won
}

spec fn rounds_where(db: State, game_id: Str, count: Int, holds: fn(Round) -> Bool) -> Int {
  if count <= 0 { return 0 }
  last = if db.round_at(game_id, count) is some(played) and holds(played) { 1 } else { 0 }
  rounds_where(db, game_id, count - 1, holds) + last
}

spec fn are_ranked(standings: [Standing]) -> Bool {
  every i, it in standings {
    it.place == 1 + standings.count(other => other.points > it.points)
      and (i == 0 or standings[i - 1].points >= it.points)
  }
}

spec fn Standing.is_one_round_on_from(self, was: Standing, played: Round) -> Bool {
  early = if played.is_solved_by(was.id, :first) { 1 } else { 0 }
  late = if played.is_solved_by(was.id, :second) { 1 } else { 0 }
  won = if played.is_won_by(was.id) { 1 } else { 0 }
  @first_guesses == was.first_guesses + early
    and @second_guesses == was.second_guesses + late
    and @puzzles_won == was.puzzles_won + won
    and @points == was.points + 3 * early + 2 * late + 5 * won
}

proof fn one_more_round_adds_up(next: Standing, was: Standing, db: State, game_id: Str, done: Int) {
  require 0 <= done < Int.max_value() and next.id == was.id and was.adds_up(db, game_id, done)
  require db.round_at(game_id, done + 1) is some(played) and next.is_one_round_on_from(was, played)
  claim next.adds_up(db, game_id, done + 1)
}
