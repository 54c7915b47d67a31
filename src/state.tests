// These tests break each rule in `State.rules` on purpose. The mutations never do, so nothing else
// would notice if a rule were weakened or removed.
import ./puzzle { piano }
import ./round { dealt }

// Returns whether the rules let `user_id` make this edit, starting from a State in which Ann has
// started a game.
fn is_allowed(user_id: Str, role: Int = 0, make_edit: fn(edit State)) -> Bool {
  var before = State {}
  before.games.insert("g", Game { title: "Friday", code: "A", host_id: "ann", player_ids: ["ann"] })
  var after = copy before, tx = saved_state.fake_tx(user_id, Moment.epoch(), role)
  make_edit(edit after)
  saved_state.run_rules(before, after, edit tx)
  tx.broken_rule is none  // It's an Error, whose text() is the rule's message, or else its name.
}

test "only staff can set someone else's name" {
  expect is_allowed("ann", current => current.names.put("ann", "Ann"))
  expect not is_allowed("bo", current => current.names.put("ann", "Ann"))
  expect is_allowed("bo", Role.staff.rank(), current => current.names.put("ann", "Ann"))
}

test "whoever starts a game is its host and its only player" {
  alone = Game { title: "New", code: "B", host_id: "bo", player_ids: ["bo"] }
  expect is_allowed("bo", current => current.games.put("h", alone))
  expect not is_allowed("ann", current => current.games.put("h", alone))

  with_ann = Game { ..alone, player_ids: ["bo", "ann"] }
  expect not is_allowed("bo", current => current.games.put("h", with_ann))
}

test "nobody writes a puzzle in someone else's name" {
  anns = Private("ann", puzzle.read(piano))
  expect is_allowed("ann", current => current.puzzles.put(("g", "ann"), anns))
  expect not is_allowed("bo", current => current.puzzles.put(("g", each("ann", "bo")), anns))
}

test "only the host deals" {
  expect is_allowed("ann", current => current.rounds.put(("g", 1), Private("g", dealt())))
  expect not is_allowed("bo", current => current.rounds.put(("g", 1), Private("g", dealt())))
}
