// What the server saves, and the rules that it follows. Rows are held in memory, and each change is
// synced to a log on disk before the reply is sent.
part state_rules

import server/members
import server/private_rows { Private }
import server/saved_state
import server/store
import ./game { Game }
import ./invite_code
import ./puzzle { Puzzle }
import ./roles { Role }
import ./round { Round }

// A form shows the message that follows each `where`.
pub type UserName = Text
  where not it.is_blank() and it.char_count() <= 100, "Enter a name of up to 100 characters."

pub data GameIndexes { player: store.Index<Text>, code: store.Index<Text> }

pub GameIndexes is store.Indexes<Text, Game> {
  fn add_keys(edit self, _id: Text, game: Game) {
    for player_id in game.player_ids { @player.add(player_id) }
    if not game.is_over { @code.add_unique(invite_code.key(game.code)) }
  }
}

pub type State {
  // By user id. Show these to others, and not email addresses.
  pub names: store.Table<Text, UserName> = store.Table(),
  pub games: store.Table<Text, Game, store.InMemory, GameIndexes> = store.Table(),  // by id

  // The puzzles that haven't been dealt, by game and writer. Each belongs to its writer.
  pub puzzles: store.Table<(Text, Text), Private<Puzzle>> = store.Table(),

  // By game and number, counting from 1. Each belongs to its game.
  pub rounds: store.Table<(Text, Int), Private<Round>> = store.Table(),
}

pub State is store.Tables

pub fn State.round_count(self, game_id: Str) -> Int { @rounds.count_under(game_id) }

pub const database = saved_state.Database<State>.new()

// Users sign in with an email address that they've shown is theirs. Their session is in a cookie.
pub const store_options: saved_state.Options = saved_state.Options {
  members: members.Options {
    token_transport: :cookie,
    names: :confirmed_emails,
    // So that an admin who leaves can be removed by another. Any admin can then demote or disable
    // the rest, so say that in your README.
    top_role: Role.admin.rank(),
  },
}

pub State is saved_state.Stored {
  keeps_members = true
  keeps_jobs = true
  staff_role = Role.staff.rank()  // The lowest rank for an export that takes `Staff`.

  // This runs after every change, whichever mutation, job or sign-up made it. If a rule is broken,
  // nothing is saved.
  fn rules(before: State, after: State, edit tx: saved_state.Tx) {
    State { names, games: _, puzzles: _, rounds: _ } = after

    only_own_name = names.all_changes(before.names, (member_id, _, _) => member_id == tx.user_id)
    tx.guard_rule(
      "only staff can set someone else's name",
      only_own_name or tx.role >= Role.staff.rank(),
    )

    check_games(before, after, edit tx)
    check_puzzles(before, after, edit tx)
    check_deals(before, after, edit tx)
    check_moves(before, after, edit tx)
  }
}
