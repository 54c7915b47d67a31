// What each person is called in a game. It's their account's name, with a number if that's taken.
import unicode
import ./account
import ./name_text
import ./state { State }

pub fn name_of(db: State, game_id: Str, user_id: Str) -> Text {
  db.game_names.get((game_id, user_id)) else panic("whoever has been in a game has a name there")
}

// Someone who has been in the game before keeps the name that they had.
pub fn give(edit db: State, game_id: Str, user_id: Str) {
  claim db.game_names.row((game_id, user_id)) is not none
  claim every ids: (Text, Text) {
    if (old db).game_names.row(ids) is some(had) { db.game_names.row(ids) == had }
  }

  claim gave_only_free_names(old db, db)

  if db.game_names.has((game_id, user_id)) { return }
  own = name_text.as_shown(account.name_of(db, user_id))
  var name = own, number = 1
  while db.game_names.count_by(it => it.name, (game_id, name_text.key(name))) > 0 {
    number += 1
    name = "{unicode.trim(own)} ({number})"
  }

  db.game_names.insert((game_id, user_id), name)
}

// ## What `State.rules` needs to know of `give`

spec fn holder_count(db: State, game_id: Str, name_key: Str) -> Int {
  db.game_names.rows_with(it => it.name, (game_id, name_key)).size()
}

// Each new name is one that nobody in its game had, and it has gone to just one person.
pub spec fn gave_only_free_names(before: State, after: State) -> Bool {
  (every ids: (Text, Text) {
    if after.game_names.row(ids) is some(name) and before.game_names.row(ids) != name {
      if name_text.key(name) returns name_key { holder_count(before, ids.0, name_key) == 0 }
    }
  })
    and every game_id: Text {
      every name_key: Text {
        had = holder_count(before, game_id, name_key)
        had <= holder_count(after, game_id, name_key) <= max(1, had)
      }
    }
}
