// The secret words that a game has had. For each player, only the ones that they may see count.
// Otherwise a guesser could find a round's word by trying words in a puzzle until one was refused.
import ./access { Seat }
import ./state { State }
import ./words

// The number of the latest round that had this word, or none if it isn't used.
pub fn latest_round(db: State, seat: Seat, word: Str) -> Int? {
  claim is_latest_use(result, db, seat.game_id, seat.player_id, word)

  last_number(keys_of(access.seen_words(db, seat)), words.key(word))
}

fn last_number(keys: [Text?], key: Text) -> Int? {
  keys.find_last_where(it => it == key).map(at => at + 1)
}

// Those of these words that aren't used.
pub fn unused(db: State, seat: Seat, candidates: [Text]) -> List<Text> {
  claim every word: Text {
    result.has(word) == (candidates.has(word) and is_unused(db, seat.game_id, seat.player_id, word))
  }

  used = keys_of(access.seen_words(db, seat))
  candidates.filter(word => not used.has(words.key(word)))
}

fn keys_of(seen: [Text?]) -> List<Text?> { seen.map(it => it.map(word => words.key(word))) }

// ## What it is to be used

spec fn is_used_in(db: State, game_id: Str, number: Int, player_id: Str, word: Str) -> Bool {
  db.round_at(game_id, number)?.word_known_to(player_id) is some(known)
    and words.is_same(known, word)
}

pub spec fn is_unused(db: State, game_id: Str, player_id: Str, word: Str) -> Bool {
  every number in 1..=db.round_count(game_id) {
    not is_used_in(db, game_id, number, player_id, word)
  }
}

// Whether `found` is the latest round in which the word was used, or is none and there's no such
// round.
pub spec fn is_latest_use(found: Int?, db: State, game_id: Str, player_id: Str, word: Str) -> Bool {
  number = found else return is_unused(db, game_id, player_id, word)
  1 <= number <= db.round_count(game_id)
    and is_used_in(db, game_id, number, player_id, word)
    and every later in number + 1..=db.round_count(game_id) {
      not is_used_in(db, game_id, later, player_id, word)
    }
}
