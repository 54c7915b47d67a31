// The secret words that a game has had. For each player, only the ones that they may see count.
// Otherwise a guesser could find a round's word by trying words in a puzzle until one was refused.
import ./access { Seat }
import ./state { State }
import ./words

// The number of the latest round that had this word, or none if it isn't used.
pub fn latest_round(db: State, seat: Seat, word: Str) -> Int? {
  key = words.key(word)
  for number in reverse 1..=db.round_count(seat.game_id) {
    if access.seen_word(db, seat, number) is some(seen) and words.key(seen) == key { return number }
  }

  none
}

// The `words.key` of each used word.
pub fn keys(db: State, seat: Seat) -> Set<Text> {
  var used = Set<Text>()
  for number in 1..=db.round_count(seat.game_id) {
    if access.seen_word(db, seat, number) is some(seen) { _ = used.add(words.key(seen)) }
  }

  used
}
