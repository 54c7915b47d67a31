// How games from past releases still open. upgrades.tests tries it on what the first release saved.
//
// Most changes to a saved type have needed no code, since an old row gets a new field's default.
// Oldest first, these are the files in saved/ that matter to an old game:
// - 0003 added `State.starts`. A game from before then isn't in it.
// - 0004 added `State.game_names`, which `name_everyone` fills in.
// - 0005 added the clock, sitting out and the question to the host, which default to none.
// - 0006 added `Round.edition`, which defaults to `:first`. A saved puzzle is made of
//   `words.SavedWord`, which takes what any edition did.
// - 0007 dropped blanks from a new name. One that was given with them stays, as game_names.tests
//   shows, since that needs no old store.
//
// After changing a saved type, add to this list, run `stet accept` and commit saved/.
import server/rules
import ./access
import ./game { Game }
import ./game_names { gave_only_free_names }
import ./state { database, State }

// Names the people in each game that was saved without names. A type's `upgrade` can't, since it
// only sees one row. No game is split between changes, so a start that's cut short leaves none half
// done.
pub fn name_everyone() {
  for batch in unnamed_game_ids(database.state()).chunks(500) {
    database.change(rules.no_caller(), (db, _) => name_people_in(edit db, batch))
  }
}

fn name_people_in(edit db: State, game_ids: [Text]) {
  claim gave_only_free_names(old db, db)

  people = game_ids.flat_map(game_id => joining_order(db, game_id).map(id => (copy game_id, id)))
  for (game_id, user_id) in people {
    invariant gave_only_free_names(old db, db)

    game_names.give(edit db, game_id, user_id)
  }
}

fn unnamed_game_ids(db: State) -> List<Text> {
  db.games.all().keys().filter(id => db.game_names.count_under(id) == 0)
}

// Releases without names dealt every player in, so whoever was in an earlier round joined earlier.
// The seats only break ties, since someone who leaves and comes back gets the last.
fn joining_order(db: State, game_id: Str) -> List<Text> {
  game = db.games.get(game_id) else panic("a game is never deleted")
  first_rounds = first_round_numbers(db, game_id, game)
  leaver_ids = first_rounds.keys().filter(id => not game.player_ids.has(id))
  next_round = db.round_count(game_id) + 1
  (game.player_ids + leaver_ids).sorted_by(id => first_rounds.get(id) else next_round)
}

// Everyone who has been in one of the game's rounds, with the number of their first.
fn first_round_numbers(db: State, game_id: Str, game: Game) -> Map<Text, Int> {
  host = access.seat_for_upgrade(game_id, game)
  var firsts = Map<Text, Int>()
  for number in 1..=db.round_count(game_id) {
    seen = access.sight(db, host, number)
    for id in [copy seen.progress.setter_id] + seen.guessers.map(it => it.id) {
      if not firsts.has(id) { firsts[id] = number }
    }
  }

  firsts
}
