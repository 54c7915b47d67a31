// These tests break each rule in `State.rules` on purpose. The mutations never do, so nothing else
// would notice if a rule were weakened or removed.
import ./puzzle { PuzzleText }
import ./round {
  Timer, Verdict, dealt, lock_all, noon, played, said, with_called_off, with_edition, with_ruling,
  with_timer,
}
import ./sample_puzzles { piano }

// Ann hosts a game, in which Sam sets for her, Bo and Cy. Bo has a puzzle waiting.
fn friday() -> Game {
  Game { title: "Friday", code: "A", host_id: "ann", player_ids: ["ann", "bo", "cy", "sam"] }
}

fn sample_state(current: Round = dealt()) -> State {
  var sample = State {}
  sample.games.insert("g", friday())
  sample.puzzles.insert(("g", "bo"), Private("bo", puzzle.read(piano)))
  sample.rounds.insert(("g", 1), Private("g", copy current))
  sample
}

// Returns the name of the first rule that `user_id` would break by this edit, or "".
fn broken_rule(before: State, user_id: Str, role: Int = 0, make_edit: fn(edit State)) -> Text {
  var after = copy before, tx = saved_state.fake_tx(user_id, noon, role)
  make_edit(edit after)
  saved_state.run_rules(before, after, edit tx)
  if tx.broken_rule is some(broken) { "{broken.text()}" } else { "" }
}

// The same, once the first round has been scored.
fn rule_against_edit(user_id: Str, role: Int = 0, make_edit: fn(edit State)) -> Text {
  broken_rule(sample_state(scored()), user_id, role, make_edit)
}

fn rule_against(user_id: Str, was: Round, changed: Round) -> Text {
  broken_rule(
    sample_state(was),
    user_id,
    current => current.rounds.put(("g", 1), Private("g", copy changed)),
  )
}

fn with_guesses(first: [Str], second: [Str] = []) -> Round {
  var round = dealt()
  lock_all(edit round, :first, first)
  lock_all(edit round, :second, second)
  round
}

test "only staff can set someone else's name" {
  expect rule_against_edit("ann", current => current.names.put("ann", "Ann")) == ""
  expect rule_against_edit("bo", current => current.names.put("ann", "Ann")).contains("only staff")
  expect rule_against_edit("bo", Role.staff.rank(), current => current.names.put("ann", "Ann"))
    == ""
}

const alone = Game { title: "New", code: "B", host_id: "bo", player_ids: ["bo"] }

// `user_id` adds the games. Their starts are given by age, as they were and as they're then saved.
fn rule_against_start(
  added: [Game],
  user_id: Str = "bo",
  was: [Duration] = [],
  saved: [Duration] = [0s],
) -> Text {
  var before = sample_state()
  before.starts.put(user_id, was.map(age => Moment.epoch() - age))
  broken_rule(before, user_id, current => {
    for game in added {
      current.games.put(game.code, game)
      current.game_names.put((game.code, user_id), "Host")
    }

    current.starts.put(user_id, saved.map(age => Moment.epoch() - age))
  })
}

test "whoever starts a game is its host and its only player" {
  expect rule_against_start([alone]) == ""
  expect rule_against_start([alone], user_id: "ann").contains("its only player")

  with_ann = Game { ..alone, player_ids: ["bo", "ann"] }
  expect rule_against_start([with_ann]).contains("its only player")
}

test "each new game takes one of its starter's places for the day" {
  (nearly, full) = (List.filled(49, 24h), List.filled(50, 24h))
  expect rule_against_start([alone], was: nearly, saved: nearly + [0s]) == ""
  expect rule_against_start([alone], was: full, saved: full + [0s]).contains("places")
  expect rule_against_start([alone], saved: []).contains("places")
  expect rule_against_start([alone], saved: [23h]).contains("places")
  expect rule_against_start([alone], was: [0s]).contains("places")
  expect rule_against_start([alone, Game { ..alone, code: "C" }]).contains("places")
}

test "nothing frees a place within 24 hours" {
  expect rule_against_start([], was: [24h + 1ms, 1h], saved: [1h]) == ""
  expect rule_against_start([], was: [each(24h, 1h), 1h], saved: [1h]).contains("frees a place")
}

test "only the host changes a game, apart from someone joining or leaving" {
  (changed, rule) = each(
    (Game { ..friday(), host_id: "bo" }, "takes over"),
    (Game { ..friday(), title: "Sunday" }, "only the host ends a game"),
    (Game { ..friday(), code: "B" }, "only the host ends a game"),
    (Game { ..friday(), is_over: true }, "only the host ends a game"),
    (Game { ..friday(), guess_time: :one_minute }, "only the host ends a game"),
    (Game { ..friday(), player_ids: ["ann", "bo", "sam"] }, "only the host ends a game"),
  )

  expect rule_against_edit("ann", current => current.games.put("g", changed)) == ""
  expect rule_against_edit("bo", current => current.games.put("g", changed)).contains(rule)
  expect rule_against_edit("bo", current => current.games.remove("g"))
    .contains("only the host ends a game")
}

test "not even its host can delete a game" {
  expect broken_rule(sample_state(), "ann", current => current.games.remove("g"))
    .contains("never deleted")
}

test "nobody is put in a game by someone else, even by its host" {
  with_ed = Game { ..friday(), player_ids: friday().player_ids + ["ed"] }
  expect rule_against_edit("bo", current => current.games.put("g", with_ed))
    .contains("another's seat")
  expect broken_rule(sample_state(), "ann", current => current.games.put("g", with_ed))
    .contains("by someone else")
}

test "nobody takes a second seat in a game" {
  with_ed = Game { ..friday(), player_ids: friday().player_ids + ["ed"] }
  expect rule_against_edit("ed", current => {
    current.games.put("g", with_ed)
    current.game_names.put(("g", "ed"), "Ed")
  }) == ""

  bo_twice = Game { ..friday(), player_ids: friday().player_ids + ["bo"] }
  expect broken_rule(sample_state(), each("ann", "bo"), current => current.games.put("g", bo_twice))
    .contains("second seat")
}

fn rule_against_game(user_id: Str, was: Game, changed: Game) -> Text {
  var before = sample_state()
  before.games.put("g", was)
  broken_rule(before, user_id, current => current.games.put("g", changed))
}

test "a player is only sat out by themselves or the host" {
  cy_out = friday().with_sitting_out(["cy"])
  expect rule_against_game(each("ann", "cy"), friday(), cy_out) == ""
  expect rule_against_game("bo", friday(), cy_out).contains("only sat out")
}

test "only someone who is sitting out can bring themselves back" {
  cy_out = friday().with_sitting_out(["cy"])
  expect rule_against_game("cy", cy_out, friday()) == ""
  expect rule_against_game(each("ann", "bo"), cy_out, friday()).contains("themselves back")
}

fn asked(due: Moment) -> Game { Game { ..friday(), takeover_at: due } }

test "nobody takes over from a host until a question's wait is over" {
  taken = Game { ..friday().with_sitting_out(["ann"]), host_id: "bo" }
  expect rule_against_game("bo", asked(noon), taken) == ""
  expect rule_against_game("bo", each(friday(), asked(noon + 1us)), taken).contains("takes over")
  expect rule_against_game("cy", asked(noon), taken).contains("takes over")
  expect rule_against_game("bo", asked(noon), taken.with_sitting_out(["cy"]))
    .contains("only sat out")

  seized = Game { ..friday(), host_id: "mal", player_ids: friday().player_ids + ["mal"] }
  expect rule_against_game("mal", asked(noon), seized).contains("takes over")
}

test "another player asks for the host, and the whole wait is fixed then" {
  fair = asked(noon + 24h)
  expect rule_against_game("bo", friday(), fair) == ""
  expect rule_against_game(each("ann", "mal"), friday(), fair).contains("whole wait")
  expect rule_against_game("bo", friday(), asked(noon + 23h)).contains("whole wait")
  expect rule_against_game("bo", asked(noon + 1h), fair).contains("whole wait")
  expect rule_against_start([Game { ..alone, takeover_at: noon + 24h }]).contains("whole wait")
}

test "a question ends when the host changes, and otherwise only the host ends it" {
  expect rule_against_game("ann", asked(noon), friday()) == ""
  expect rule_against_game("bo", asked(noon), friday()).contains("only the host ends it")
  expect rule_against_game(each("ann", "bo"), asked(noon), Game { ..asked(noon), host_id: "bo" })
    .contains("ends when the host changes")
}

test "whoever takes a seat has a name in that game" {
  with_ed = Game { ..friday(), player_ids: friday().player_ids + ["ed"] }
  expect broken_rule(sample_state(), "ed", current => current.games.put("g", with_ed))
    .contains("has a name")
}

// Sam has his name in the game, and then saves or removes this one.
fn rule_against_name(game_id: Str, user_id: Str, name: Text?) -> Text {
  var before = sample_state()
  before.game_names.put(("g", "sam"), "Sam")
  broken_rule(before, "sam", current => {
    current.game_names.remove((game_id, user_id))
    if name is some(given) { current.game_names.put((game_id, user_id), given) }
  })
}

test "a name in a game is for good" {
  expect rule_against_name("g", "sam", each(some("Samuel"), none)).contains("for good")
}

test "no two people in a game have the same name" {
  expect rule_against_name("g", "ed", "Sam (2)") == "" and rule_against_name("h", "ed", "Sam") == ""
  expect rule_against_name("g", "ed", each("Sam", "SAM")).contains("same name")
}

test "someone who has left can't guess, or write a puzzle" {
  var without_bo = sample_state(with_guesses(["harp"]))
  without_bo.games.put("g", Game { ..friday(), player_ids: ["ann", "cy", "sam"] })
  without_bo.puzzles.remove(("g", "bo"))
  (guessed, bos) = (Private("g", with_guesses(["harp", "kite"])), Private("bo", puzzle.read(piano)))
  expect broken_rule(without_bo, "bo", current => current.rounds.put(("g", 1), guessed))
    .contains("only a game's players")
  expect broken_rule(without_bo, "bo", current => current.puzzles.put(("g", "bo"), bos))
    .contains("only a game's players")
}

test "a round can't be given to another game" {
  moved = Private("h", dealt())
  expect broken_rule(sample_state(), "ann", current => current.rounds.put(("g", 1), moved))
    .contains("its own game")
}

test "a game that has ended never changes, and nor do its rounds" {
  var ended = sample_state()
  ended.games.put("g", Game { ..friday(), is_over: true })
  expect broken_rule(ended, "ann", current => current.games.put("g", friday()))
    .contains("never changes")

  guessed = Private("g", with_guesses(["harp"]))
  expect broken_rule(ended, "ann", current => current.rounds.put(("g", 1), guessed))
    .contains("is final")
}

test "a round is final once the next is dealt" {
  var later = sample_state()
  later.rounds.insert(("g", 2), Private("g", dealt()))
  guessed = Private("g", with_guesses(["harp"]))
  expect broken_rule(later, "ann", current => current.rounds.put(("g", 2), guessed)) == ""
  expect broken_rule(later, "ann", current => current.rounds.put(("g", 1), guessed))
    .contains("is final")
}

test "only its writer changes a puzzle, and only they or the host take it away" {
  cys = Private("cy", puzzle.read(piano))
  expect rule_against_edit("cy", current => current.puzzles.put(("g", "cy"), cys)) == ""
  expect rule_against_edit("ann", current => current.puzzles.put(("g", each("ann", "cy")), cys))
    .contains("only its writer")
  expect rule_against_edit(each("ann", "bo"), current => current.puzzles.remove(("g", "bo"))) == ""
  expect rule_against_edit("cy", current => current.puzzles.remove(("g", "bo")))
    .contains("only its writer")
}

fn scored() -> Round { played(["harp", "kite", "car"], ["piano", "piano", "organ"]) }

// Sam has PIANO waiting, and `user_id` uses it up and deals `next`.
fn rule_against_deal(
  next: Round,
  user_id: Str = "ann",
  last: Round = scored(),
  number: Int = 2,
  game: Game = friday(),
) -> Text {
  var before = sample_state(last)
  before.games.put("g", game)
  before.puzzles.insert(("g", "sam"), Private("sam", puzzle.read(piano)))
  broken_rule(before, user_id, current => {
    current.rounds.put(("g", number), Private("g", copy next))
    current.puzzles.remove(("g", "sam"))
  })
}

test "only the host deals, and a round begins with no guesses" {
  expect rule_against_deal(dealt()) == ""
  expect rule_against_deal(dealt(), user_id: "sam").contains("only the host deals")
  begun = each(
    with_guesses(["harp"]),
    with_called_off(dealt(), true),
    with_ruling(dealt(), "harp", :counts),
  )

  expect rule_against_deal(begun).contains("begins with no guesses")
}

test "a round has the puzzle that its setter had waiting" {
  wrong = each(
    round.deal("sam", puzzle.read(PuzzleText { ..piano, word: "harp" }), ["ann", "bo", "cy"], :red),
    round.deal(
      "sam",
      puzzle.read(PuzzleText { ..piano, blue: "grand" }),
      ["ann", "bo", "cy"],
      :red,
    ),
    round.deal("cy", puzzle.read(piano), ["ann", "bo", "sam"], :red),  // Cy has none.
  )

  expect rule_against_deal(wrong).contains("its setter had waiting")
}

test "a puzzle that's dealt can't stay waiting" {
  bos = round.deal("bo", puzzle.read(piano), ["ann", "cy", "sam"], :red)
  expect rule_against_deal(bos).contains("uses it up")
}

test "a round's setter and guessers are exactly the players who are in" {
  expect rule_against_deal(dealt(["cy", "ann", "bo"])) == ""
  expect rule_against_deal(dealt(each(["ann", "bo", "ed"], ["ann", "bo", "cy", "ed"])))
    .contains("who are in")

  // One game has a fifth player, who is left out. In the other, the setter isn't a player.
  player_ids: List<Text> = each(["ann", "bo", "cy", "sam", "ed"], ["ann", "bo", "cy"])
  expect rule_against_deal(dealt(), game: Game { ..friday(), player_ids }).contains("who are in")
}

test "someone who is sitting out neither sets nor guesses" {
  five = Game { ..friday(), player_ids: friday().player_ids + ["ed"] }
  expect rule_against_deal(dealt(), game: five.with_sitting_out(["ed"])) == ""
  expect rule_against_deal(dealt(), game: five.with_sitting_out(["ed", each("sam", "cy")]))
    .contains("who are in")
}

test "a round is dealt with its game's clock, which starts then" {
  (game, fair) = (Game { ..friday(), guess_time: :two_minutes }, dealt(timer: Timer(2m, noon)))
  expect rule_against_deal(fair, game: game) == ""
  expect rule_against_deal(fair).contains("game's clock")
  wrong = each(none, some(Timer(2m, noon - 1s)), some(Timer(1m, noon + 1m)))
  expect rule_against_deal(dealt(timer: wrong), game: game).contains("game's clock")
}

test "a round keeps its clock, which only starts again as the first guesses are shown" {
  (running, fresh) = (Timer(2m, noon - 30s), Timer(2m, noon))
  nearly = with_timer(with_guesses(["harp", "kite"]), running)
  shown = with_guesses(["harp", "kite", "car"])
  expect rule_against("cy", nearly, with_timer(shown, fresh)) == ""
  for wrong in [none, some(running), some(Timer(1m, noon + 1m))] {
    expect rule_against("cy", nearly, with_timer(shown, wrong)).contains("keeps its clock")
  }

  for was in [nearly, with_timer(shown, running), dealt()] {
    expect rule_against("ann", was, with_timer(was, fresh)).contains("keeps its clock")
  }
}

fn unfinished_rounds() -> List<Round> {
  firsts: [Str] = ["harp", "kite", "car"]
  [dealt(), with_guesses(firsts, ["piano", "piano"]), played(firsts, ["piano", "paino", "organ"])]
}

test "a round has the next number, and waits for the one before it to finish" {
  expect rule_against_deal(dealt(), last: with_called_off(dealt(), true)) == ""
  expect rule_against_deal(dealt(), number: each(0, 3)).contains("next number")
  for last in unfinished_rounds() {
    expect rule_against_deal(dealt(), last: last).contains("waits for the one before")
  }
}

test "no round is dealt past a game's limit, but one that's there already can be played" {
  count = each(499, 500, 600)
  var long = sample_state(scored())
  for number in 2..=count { long.rounds.insert(("g", number), Private("g", scored())) }
  long.puzzles.insert(("g", "sam"), Private("sam", puzzle.read(piano)))
  broken = broken_rule(long, "ann", current => {
    current.rounds.put(("g", count + 1), Private("g", dealt()))
    current.puzzles.remove(("g", "sam"))
  })

  expect if count < 500 { broken == "" } else { broken.contains("past a game's limit") }
  ruled = Private("g", with_ruling(scored(), "organ", :counts))
  expect broken_rule(long, "ann", current => current.rounds.put(("g", count), ruled)) == ""
}

fn rule_against_ending(last: Round) -> Text {
  ended = Game { ..friday(), is_over: true }
  broken_rule(sample_state(last), "ann", current => current.games.put("g", ended))
}

test "a game only ends between rounds" {
  expect rule_against_ending(each(scored(), with_called_off(dealt(), true))) == ""
  for last in unfinished_rounds() { expect rule_against_ending(last).contains("between rounds") }
}

test "a round keeps its word, its clues and who has which pair" {
  (typed, ids): (PuzzleText, List<Text>) = (piano, ["ann", "bo", "cy"])
  changed = each(
    round.deal("sam", puzzle.read(PuzzleText { ..typed, word: "harp" }), ids, :red),
    round.deal("sam", puzzle.read(typed), ids, :gold),
    round.deal("ed", puzzle.read(typed), ids, :red),
    dealt(["bo", "ann", "cy"]),
    dealt(["ann", "bo", "cy", "di"]),
  )

  expect rule_against("ann", dealt(), changed).contains("keeps its word")
  expect rule_against_edit("ann", current => current.rounds.remove(("g", 1)))
    .contains("keeps its word")
}

test "a locked guess never changes" {
  expect rule_against("ann", with_guesses(["harp"]), each(with_guesses(["piano"]), dealt()))
    .contains("locked guess")
  firsts: [Str] = ["harp", "kite", "car"]
  expect rule_against("ann", with_guesses(firsts, ["organ"]), with_guesses(firsts, ["piano"]))
    .contains("locked guess")
}

test "second guesses wait for all the first ones" {
  hasty = with_guesses(["harp", "kite", "car"], ["piano"])
  expect rule_against("ann", with_guesses(["harp", "kite"]), hasty).contains("second guesses wait")
}

test "nobody guesses for someone else, and only the host skips them" {
  (was, changed) = (with_guesses(["harp"]), with_guesses(["harp", "kite"]))
  expect rule_against("bo", was, changed) == ""
  expect rule_against(each("ann", "sam"), was, changed).contains("nobody guesses for")

  halfway = with_guesses(["harp", "kite", "car"])
  var skipped = copy halfway
  skipped.lock("cy", :second, :skipped, noon)
  expect rule_against("ann", halfway, skipped) == ""
  expect rule_against(each("bo", "cy"), halfway, skipped).contains("only the host skips")
}

test "a guesser can't pass off their own first guess as skipped by the host" {
  four = dealt(["bo", "ann", "cy", "di"])  // Bo and Di have the same pair.
  var skipped = copy four
  skipped.lock("bo", :first, :skipped, noon)
  expect rule_against("ann", four, skipped) == ""
  expect rule_against("bo", four, skipped).contains("only the host skips")
}

// The time is up for the first of these, and very nearly for the second.
const ran_out = Timer { length: 2m, ends_at: noon }
const nearly_out = Timer { length: 2m, ends_at: noon + 1us }

test "any player skips a guesser once their time is up, but can't guess for them" {
  halfway = with_guesses(["harp", "kite", "car"])
  var skipped = copy halfway, guessed = copy halfway
  skipped.lock("cy", :second, :skipped, noon)
  guessed.lock("cy", :second, :passed, noon)
  expect rule_against("bo", with_timer(halfway, ran_out), with_timer(skipped, ran_out)) == ""
  expect rule_against("bo", with_timer(halfway, nearly_out), with_timer(skipped, nearly_out))
    .contains("until their time is up")
  expect rule_against("bo", with_timer(halfway, ran_out), with_timer(guessed, ran_out))
    .contains("nobody guesses for")
}

test "any player calls a round off once its time is up, but only if a pair is untried" {
  (late, early) = (dealt(timer: ran_out), dealt(timer: nearly_out))
  expect rule_against("bo", late, with_called_off(late, true)) == ""
  expect rule_against("bo", early, with_called_off(early, true)).contains("unless time is up")

  var tried = dealt(["ann", "bo", "cy", "di"], timer: ran_out)
  lock_all(edit tried, :first, ["harp", "", "car"])
  expect rule_against("bo", tried, with_called_off(tried, true)).contains("a pair untried")
}

fn rule_against_sitting_out(user_id: Str, player_id: Text, current: Round) -> Text {
  game = friday().with_sitting_out([player_id])
  broken_rule(sample_state(current), user_id, edited => edited.games.put("g", game))
}

test "any player sits out a guesser who has run out of time, and nobody else" {
  late = with_timer(with_guesses(["harp"]), ran_out)
  expect rule_against_sitting_out("bo", "cy", late) == ""
  expect rule_against_sitting_out("bo", each("ann", "sam"), late).contains("only sat out")
  expect rule_against_sitting_out("mal", "cy", late).contains("only sat out")
  for other in [
    with_timer(late, nearly_out),
    with_called_off(late, true),
    with_timer(scored(), ran_out),
  ] {
    expect rule_against_sitting_out("bo", "cy", other).contains("only sat out")
  }
}

test "only the host rules on a spelling or calls a round off" {
  owed = played(["harp", "kite", "car"], ["piano", "paino", "organ"])
  var ruled = copy owed, called_off = dealt()
  ruled.rule_on("paino", true)
  called_off.call_off()
  expect rule_against("ann", owed, ruled) == "" and rule_against("ann", dealt(), called_off) == ""
  expect rule_against("bo", owed, ruled).contains("only the host rules")
  expect rule_against("bo", ruled, owed).contains("only the host rules")
  expect rule_against("bo", dealt(), called_off).contains("only the host rules")
}

test "rulings wait for all the second guesses, even the host's" {
  firsts: [Str] = ["harp", "kite", "car"]
  early = each(dealt(), with_guesses(firsts), with_guesses(firsts, ["piano", "organ"]))
  expect rule_against("ann", early, with_ruling(early, "harp", each(Verdict.all)))
    .contains("rulings wait")
}

test "the last guess may ask for rulings, but can't bring one with it" {
  var was = with_guesses(["harp", "kite", "car"])
  for id in ["bo", "cy"] { was.lock(id, :second, :passed, noon) }
  var changed = copy was
  changed.lock("ann", :second, said("paino"), noon)
  expect changed.progress().stage is :rulings and rule_against("ann", was, changed) == ""
  expect rule_against("ann", was, with_ruling(changed, "paino", :counts)).contains("rulings wait")
}

test "a ruling can be changed, but is never dropped, or owed again" {
  owed = played(["harp", "kite", "car"], ["piano", "paino", "organ"])
  ruled = with_ruling(owed, "paino", :counts)
  expect rule_against("ann", ruled, with_ruling(ruled, each("paino", "organ"), :misses)) == ""
  for was in [owed, copy ruled] {
    expect rule_against("ann", was, with_ruling(was, "paino", none)).contains("never dropped")
  }

  for spelling in ["paino", "organ"] {
    expect rule_against("ann", ruled, with_ruling(ruled, spelling, :owed)).contains("owed again")
  }
}

test "a round's guesses are never judged again by another edition" {
  expect rule_against("ann", scored(), with_edition(scored(), :first)).contains("one edition")
}

test "a round can be called off until the first guesses are shown" {
  nearly = with_guesses(["harp", "kite"])
  expect rule_against("ann", nearly, with_called_off(nearly, true)) == ""

  seconds: [Str] = ["piano", "piano", each("piano", "paino")]
  shown = with_guesses(["harp", "kite", "car"], seconds[..each(0..=3)])
  expect rule_against("ann", shown, with_called_off(shown, true)).contains("guesses are shown")
}

test "a round that's called off stays as it was" {
  off = with_called_off(dealt(), true)
  changed = each(dealt(), with_called_off(with_guesses(["harp"]), true))
  expect rule_against("ann", off, changed).contains("stays as it was")
}
