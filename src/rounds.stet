// A round as one player sees it.
import server/backend { User }
import ../share/ring { Clues }
import ./access { Seat }
import ./game_names
import ./round { Attempt, Outcome, SeenGuesser, Sight, Stage }
import ./state { State }

pub data NamedGuesser { name: Text, is_me: Bool, may_be_skipped: Bool, seen: SeenGuesser }

pub data ShownRound {
  game_id: Text,
  number: Int,
  setter: Text,
  is_setter: Bool,
  is_sitting_out: Bool,
  stage: Stage,
  open_attempt: Attempt?,
  ends_at: Moment?,
  is_every_pair_tried: Bool,
  word: Text?,
  clues: Clues,
  guessers: List<NamedGuesser>,
  outcome: Outcome?,
}

export query latest(user: User, db: State, game_id: Text) -> ShownRound? {
  seat = access.seat(db, user, game_id)
  number = db.round_count(game_id)
  if number == 0 { none } else { shown(db, seat, number) }
}

export query numbered(user: User, db: State, game_id: Text, number: Int) -> ShownRound {
  shown(db, access.seat(db, user, game_id), number)
}

// The rounds that are scored or called off, newest first.
export query finished(user: User, db: State, game_id: Text) -> List<ShownRound> {
  seat = access.seat(db, user, game_id)
  all = List.filled_by(db.round_count(game_id), i => shown(db, seat, i + 1))
  all.filter(it => it.stage is :scored | :called_off).reversed()
}

fn shown(db: State, seat: Seat, number: Int) -> ShownRound {
  claim if succeeds {
    db.round_at(seat.game_id, number) is some(saved) and result.shows(saved.seen_by(seat.player_id))
  }

  sight = access.sight(db, seat, number)
  progress = sight.progress
  ShownRound {
    game_id: seat.game_id,
    number,
    setter: game_names.name_of(db, seat.game_id, progress.setter_id),
    is_setter: progress.setter_id == seat.player_id,
    is_sitting_out: seat.is_sitting_out(),
    stage: progress.stage,
    open_attempt: progress.open_attempt,
    ends_at: progress.ends_at,
    is_every_pair_tried: progress.is_every_pair_tried,
    word: sight.word,
    clues: sight.clues,
    guessers: sight.guessers
      .map(seen => NamedGuesser {
        name: game_names.name_of(db, seat.game_id, seen.id),
        is_me: seen.id == seat.player_id,
        may_be_skipped: seat.is_host()
          and seen.id != seat.player_id
          and progress.skippable_ids.has(seen.id),
        seen,
      })
      .sorted_by(it => it.name),
    outcome: sight.outcome,
  }
}

// So what's proved of a Sight is true of what the page is sent.
spec fn ShownRound.shows(self, sight: Sight) -> Bool {
  (@stage, @word, @clues, @outcome)
      == (sight.progress.stage, sight.word, sight.clues, sight.outcome)
    and is_permutation(@guessers.map(it => it.seen), sight.guessers)
}
