// Games as the first release saved them, opened by this one. That release had no names in a game,
// no clock, no sitting out and no used words, and ʼ (U+02BC) and a lone accent were letters.
import server/members
import server/private_rows { Private }
import server/rules
import server/saved_state
import server/scenarios { kill, start, wait }
import server/store
import ../share/ring { Ring }
import ./account { signed_in }
import ./dealing
import ./games
import ./main
import ./moves
import ./party { Party, used_in_round }
import ./puzzle { PuzzleText }
import ./puzzles
import ./round { Answer, Verdict }
import ./sample_puzzles { leaf, piano, with_word }
import ./state
import ./word_ideas

// ## What the first release saved

data FirstReleaseGame {
  title: Text,
  code: Text,
  host_id: Text,
  player_ids: List<Text>,
  is_over: Bool = false,
}

data FirstReleaseGuesser { id: Text, missing: Ring, first: Answer?, second: Answer? }

data FirstReleaseRound {
  setter_id: Text,
  puzzle: PuzzleText,
  guessers: List<FirstReleaseGuesser>,
  rulings: Map<Text, Verdict>,
}

FirstReleaseRound is store.Row

type FirstReleaseState {
  names: store.Table<Text, Text> = store.Table(),
  games: store.Table<Text, FirstReleaseGame> = store.Table(),
  puzzles: store.Table<(Text, Text), Private<PuzzleText>> = store.Table(),
  rounds: store.Table<(Text, Int), Private<FirstReleaseRound>> = store.Table(),
}

FirstReleaseState is store.Tables

// It has no rules, so that a test can save what it likes.
FirstReleaseState is saved_state.Stored {
  keeps_members = true
  keeps_jobs = true

  fn rules(_before: FirstReleaseState, _after: FirstReleaseState, edit _tx: saved_state.Tx) {}
}

const first_release = saved_state.Database<FirstReleaseState>.new()

// A round with its three guessers' answers so far. An empty text is a pass.
data Played {
  puzzle: PuzzleText,
  first: List<Text> = [],
  second: List<Text> = [],
  rulings: List<(Text, Verdict)> = [],
}

fn Played.as_saved(self, setter_id: Text, guesser_ids: [Text]) -> FirstReleaseRound {
  FirstReleaseRound {
    setter_id,
    puzzle: @puzzle,
    guessers: List.filled_by(3, i => FirstReleaseGuesser {
      id: guesser_ids[i],
      missing: Ring.all[i],
      first: @first.get(i).map(it => as_answer(it)),
      second: @second.get(i).map(it => as_answer(it)),
    }),
    rulings: Map.of(@rulings, it => copy it),
  }
}

fn as_answer(text: Str) -> Answer {
  if text.is_empty() { :passed } else { :word(text) }
}

const names: List<Text> = ["Ann", "Bo", "Cy", "Di", "Mal"]

// Ann hosts and set these rounds, and Bo may have a puzzle waiting. Mal only has an account.
fn save_old_game(rounds: [Played], waiting: PuzzleText?) {
  with saved_state.Store = first_release.open_in("data", state.store_options) {
    password = members.hash_password("a-password", first_release)
    first_release.change(rules.no_caller(), (db, tx) => {
      var player_ids = List<Text>()
      for name in names {
        id = members.add_account(edit tx, "{name}@example.com", password, first_release).id
        db.names.put(id, name)
        if name != "Mal" { player_ids.push(id) }
      }

      host_id = player_ids[0]
      db.games.put("g", FirstReleaseGame { title: "Friday", code: "A", host_id, player_ids })
      if waiting is some(typed) {
        db.puzzles.put(("g", player_ids[1]), Private(player_ids[1], copy typed))
      }

      for at, played in rounds {
        db.rounds.put(("g", at + 1), Private("g", played.as_saved(host_id, player_ids[1..])))
      }
    })
  }
}

fn start_with_old_game(rounds: [Played], waiting: PuzzleText? = none) -> Party {
  scenarios.main_host().run_function(() => save_old_game(rounds, waiting))
  start([])
  users = names.map(name => signed_in(name))
  Party { id: "g", ann: users[0], bo: users[1], cy: users[2], di: users[3] }
}

// ## Before a game gave names

// Everyone here is called Sam, and they joined the open game in this order.
const sam_ids: List<Text> = ["sam", "stayed", "came back", "left", "round 2", "no round"]

fn save_old_namesakes() {
  with saved_state.Store = first_release.open_in("data", state.store_options) {
    first_release.change(rules.no_caller(), (db, _) => {
      for id in sam_ids { db.names.put(id, "Sam") }
      player_ids: List<Text> = ["sam", "stayed", "round 2", "no round", "came back"]
      db.games.put("open", FirstReleaseGame {
        title: "Friday",
        code: "A",
        host_id: "sam",
        player_ids,
      })

      db.games.put("ended", FirstReleaseGame {
        title: "Sunday",
        code: "B",
        host_id: "sam",
        player_ids: ["left", "sam"],
        is_over: true,
      })

      dealt = Played { puzzle: piano }
      db.rounds.put(("open", 1), Private("open", dealt.as_saved("sam", [
        "left", "came back", "stayed",
      ])))
      db.rounds.put(("open", 2), Private("open", dealt.as_saved("sam", [
        "round 2", "left", "stayed",
      ])))
    })
  }
}

test "namesakes in old games are numbered in the order that they joined" with scenarios {
  scenarios.run(main.main, autostart: false, () => {
    scenarios.main_host().run_function(() => save_old_namesakes())
    for _ in 1..=2 {
      start([])
      expect scenarios.stored_rows("game_names").map(it => "{it.key}: {it.value}").sorted() == [
        `"ended", "left": "Sam"`,
        `"ended", "sam": "Sam (2)"`,
        `"open", "came back": "Sam (3)"`,
        `"open", "left": "Sam (4)"`,
        `"open", "no round": "Sam (6)"`,
        `"open", "round 2": "Sam (5)"`,
        `"open", "sam": "Sam"`,
        `"open", "stayed": "Sam (2)"`,
      ]

      kill()
    }
  })
}

// ## Before the clock, used words and rulings on plurals

test "an old game has no clock until its next round, whose time runs on through a stop"
    with scenarios {
  scenarios.run(main.main, autostart: false, () => {
    party = start_with_old_game([Played { puzzle: piano }])
    Party { id, ann, bo, .. } = copy party
    expect party.overview().guess_time is :no_clock and party.sitting_out().is_empty()

    expect bo.send(Server.games.set_clock(id, :one_minute)) fails e and e.kind is :forbidden
    ann.send(Server.games.set_clock(id, :one_minute))
    wait(24h)
    expect bo.send(Server.moves.move_on(id, 1, :first)) fails e and e.message.contains("no clock")

    ann.send(Server.moves.call_off(id, 1))
    ann.send(Server.puzzles.write(id, leaf))
    ann.send(Server.dealing.deal(id, 2))
    kill()
    wait(2m)
    start([])
    move_on = Server.moves.move_on(id, 2, :first)
    expect signed_in("Mal").send(move_on) fails e and e.kind is :not_found
    bo.send(move_on)
    expect party.round_for(bo).stage is :called_off and party.sitting_out() == ["Bo", "Cy", "Di"]
  })
}

test "an old game's word is refused, and isn't offered" with scenarios {
  scenarios.run(main.main, autostart: false, () => {
    passes: List<Text> = ["", "", ""]
    party =
      start_with_old_game([Played { puzzle: with_word("anchor"), first: passes, second: passes }])
    expect party.try_word(party.bo, "anchor") == used_in_round(1)
    offered = party.bo.send(Server.word_ideas.unused(party.id))
    expect offered == word_ideas.all_ideas().filter(it => it != "anchor")
  })
}

test "a round that was saved with no ruling on a plural keeps its scores" with scenarios {
  scenarios.run(main.main, autostart: false, () => {
    party = start_with_old_game([
      Played { puzzle: leaf, first: ["leaves", "tree", "book"], second: ["leaf", "leaf", "leaf"] },
    ])

    shown = party.round_for(party.bo)
    expect shown.stage is :scored and party.points() == [5, 2, 2, 2]
    expect shown.guessers[0].seen.first.mark == :wrong
  })
}

// ## While ʼ and a lone accent were letters

// Only Bo has made a first guess that isn't a pass, and all the second guesses are the word.
fn guessed_early(word: Text, guess: Text, verdict: Verdict?) -> Played {
  Played {
    puzzle: with_word(word),
    first: [copy guess, "", ""],
    second: [copy word, copy word, copy word],
    rulings: if verdict is some(given) { [(guess.replace("'", ""), given)] } else { [] },
  }
}

test "a finished round keeps its scores, and one with a lone accent can be played out"
    with scenarios {
  scenarios.run(main.main, autostart: false, () => {
    party = start_with_old_game([
      guessed_early("o'clock", "o\u{2bc}clock", :misses),
      Played { puzzle: PuzzleText { ..piano, red: "\u{301}" } },
    ])

    expect party.points() == [5, 2, 2, 2] and party.round_for(party.ann).clues.red == "\u{301}"
    party.bo.send(Server.moves.guess("g", 2, :first, "piano"))
    party.pass_to_the_end()
    expect party.round_for(party.ann).stage is :scored and party.points() == [5, 5, 2, 2]
  })
}

test "a finished round keeps its scores, whatever was or wasn't ruled on" with scenarios {
  (played, points) = each(
    (guessed_early("м'яч", "м\u{2bc}ячі", none), [5, 2, 2, 2]),
    (guessed_early("a'b'c", "a\u{2bc}b\u{2bc}c", none), [5, 2, 2, 2]),
    (guessed_early("o\u{2bc}clock", "o'clock", :misses), [5, 2, 2, 2]),
    (guessed_early("o'clock", "o\u{2bc}clock", :counts), [0, 5, 2, 2]),
    (guessed_early("o'clock", "o\u{2bc}clok", :counts), [0, 5, 2, 2]),
    (guessed_early("\u{301}", "\u{2bc}", :misses), [5, 2, 2, 2]),
    (
      Played {
        ..guessed_early("o'clock", "", none),
        first: ["o\u{2bc}clok", "o'clok", ""],
        rulings: [("o\u{2bc}clok", :misses), ("oclok", :counts)],
      },
      [0, 2, 5, 2],
    ),
  )

  scenarios.run(main.main, autostart: false, () => {
    expect start_with_old_game([copy played]).points() == points
  })
}

test "a ruling that was owed can still be made, and changed" with scenarios {
  scenarios.run(main.main, autostart: false, () => {
    party = start_with_old_game([guessed_early("o'clock", "o\u{2bc}clock", :owed)])
    expect party.round_for(party.ann).stage is :rulings
    for (does_count, points) in [(true, [0, 5, 2, 2]), (false, [5, 2, 2, 2])] {
      party.ann.send(Server.moves.rule_on("g", 1, "o\u{2bc}clock", does_count))
      expect party.points() == points
    }
  })
}

test "a waiting puzzle is still dealt, whatever its clues" with scenarios {
  odd = PuzzleText { word: "o'clock", red: "o\u{2bc}clock", gold: "\u{2bc}", blue: "\u{301}a" }
  scenarios.run(main.main, autostart: false, () => {
    party = start_with_old_game([], waiting: odd)
    expect party.bo.send(Server.puzzles.mine("g")) == odd
    party.ann.send(Server.dealing.deal("g", 1))
    party.ann.send(Server.moves.guess("g", 1, :first, "oclock"))
    party.pass_to_the_end()
    expect party.points() == [3, 0, 0, 0]
  })
}

test "a round that was still being guessed is judged by today's rules, and so are used words"
    with scenarios {
  scenarios.run(main.main, autostart: false, () => {
    party = start_with_old_game([
      guessed_early("м\u{2bc}яч", "", none),
      Played { puzzle: with_word("o'clock"), first: ["o\u{2bc}clock"] },
    ])

    party.pass_to_the_end()
    expect party.points() == [5, 5, 2, 2] and party.try_word(party.bo, "м'яч") == used_in_round(1)
  })
}
