// What each person is called in a game. It's their account's name, with a number if that's taken.
import unicode
import server/rules
import ./access
import ./account
import ./state { database, State }

pub fn name_of(db: State, game_id: Str, user_id: Str) -> Text {
  db.game_names.get((game_id, user_id)) else panic("whoever has been in a game has a name there")
}

// Returns what's compared. A page doesn't show extra spaces or invisible characters, so like
// capitals, they make no difference.
pub fn key(name: Str) -> Text {
  visible = without(name, c => unicode.is_default_ignorable(c) or is_blank_symbol(c))
  unicode.name_key(unicode.words(visible).join(" "))
}

// A direction control would reorder the name, and a blank could pass for a space in it. Other
// invisible characters stay, since some scripts and emoji need them.
fn as_shown(own: Str) -> Text {
  without(own, c => controls_direction(c) or is_blank_symbol(c))
}

// The empty braille cell and the object placeholder, which Unicode doesn't list as invisible.
fn is_blank_symbol(c: Char) -> Bool { c is '\u{2800}' | '\u{fffc}' }

fn controls_direction(c: Char) -> Bool {
  c is '\u{61c}' | '\u{200e}' | '\u{200f}' | '\u{202a}'..='\u{202e}' | '\u{2066}'..='\u{2069}'
}

fn without(text: Str, is_dropped: fn(Char) -> Bool) -> Text {
  var kept = ""
  for c in text.chars {
    if not is_dropped(c) { kept.push_char(c) }
  }

  kept
}

// Someone who has been in the game before keeps the name that they had.
pub fn give(edit db: State, game_id: Str, user_id: Str) {
  claim db.game_names.row((game_id, user_id)) is not none
  claim every ids: (Text, Text) {
    if (old db).game_names.row(ids) is some(had) { db.game_names.row(ids) == had }
  }

  claim gave_only_free_names(old db, db)

  if db.game_names.has((game_id, user_id)) { return }
  own = as_shown(account.name_of(db, user_id))
  var name = own, number = 1
  while db.game_names.count_by(it => it.name, (game_id, key(name))) > 0 {
    number += 1
    name = "{unicode.trim(own)} ({number})"
  }

  db.game_names.insert((game_id, user_id), name)
}

// Names the people in each game that an earlier release saved. An `upgrade` can't, since it only
// sees one row. No game is split between changes, so a start that's cut short leaves none half
// done.
pub fn give_in_earlier_games() {
  for batch in unnamed_game_ids(database.state()).chunks(500) {
    database.change(rules.no_caller(), (db, _) => give_to_everyone(edit db, batch))
  }
}

fn give_to_everyone(edit db: State, game_ids: [Text]) {
  claim gave_only_free_names(old db, db)

  people = game_ids.flat_map(game_id => joining_order(db, game_id).map(id => (copy game_id, id)))
  for (game_id, user_id) in people {
    invariant gave_only_free_names(old db, db)

    give(edit db, game_id, user_id)
  }
}

fn unnamed_game_ids(db: State) -> List<Text> {
  db.games.all().keys().filter(id => db.game_names.count_under(id) == 0)
}

// Those releases dealt every player in, so whoever was in an earlier round joined earlier. The
// seats only break ties, since someone who leaves and comes back gets the last.
fn joining_order(db: State, game_id: Str) -> List<Text> {
  game = db.games.get(game_id) else panic("a game is never deleted")
  first_rounds = access.first_rounds(db, game_id, game)
  leaver_ids = first_rounds.keys().filter(id => not game.player_ids.has(id))
  next_round = db.round_count(game_id) + 1
  (game.player_ids + leaver_ids).sorted_by(id => first_rounds.get(id) else next_round)
}

// ## What `State.rules` needs to know of these

spec fn holder_count(db: State, game_id: Str, name_key: Str) -> Int {
  db.game_names.rows_with(it => it.name, (game_id, name_key)).size()
}

// Each new name is one that nobody in its game had, and it has gone to just one person.
spec fn gave_only_free_names(before: State, after: State) -> Bool {
  (every ids: (Text, Text) {
    if after.game_names.row(ids) is some(name) and before.game_names.row(ids) != name {
      if key(name) returns name_key { holder_count(before, ids.0, name_key) == 0 }
    }
  })
    and every game_id: Text {
      every name_key: Text {
        had = holder_count(before, game_id, name_key)
        had <= holder_count(after, game_id, name_key) <= max(1, had)
      }
    }
}
