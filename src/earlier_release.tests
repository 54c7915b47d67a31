// A game that was saved before there was a clock, anyone could sit out, or a word could be used up.
import server/members
import server/private_rows { Private }
import server/rules
import server/saved_state
import server/scenarios { kill, start, wait }
import server/store
import ../share/ring { Ring }
import ./account { signed_in }
import ./dealing
import ./games
import ./main
import ./moves
import ./party { Party }
import ./puzzle { Puzzle, PuzzleText, leaf, piano, with_word }
import ./puzzles
import ./round { Answer }
import ./state
import ./used_words { refusal, save }
import ./word_ideas

// That release's rows, without the fields that it didn't have.
data EarlierGame { title: Text, code: Text, host_id: Text, player_ids: List<Text> }
data EarlierGuesser { id: Text, missing: Ring, first: Answer?, second: Answer? }
data EarlierRound { setter_id: Text, puzzle: Puzzle, guessers: List<EarlierGuesser> }

EarlierRound is store.Row

type EarlierState {
  names: store.Table<Text, Text> = store.Table(),
  games: store.Table<Text, EarlierGame> = store.Table(),
  rounds: store.Table<(Text, Int), Private<EarlierRound>> = store.Table(),
}

EarlierState is store.Tables

EarlierState is saved_state.Stored {
  keeps_members = true
  keeps_jobs = true

  fn rules(_before: EarlierState, _after: EarlierState, edit _tx: saved_state.Tx) {}
}

const names: List<Text> = ["Ann", "Bo", "Cy", "Di", "Mal"]

// Ann hosts, and has set the only round, where each guess is `answer`. Mal only has an account.
fn save_earlier_game(typed: PuzzleText, answer: Answer?) {
  earlier = saved_state.Database<EarlierState>.new()
  with saved_state.Store = earlier.open_in("data", state.store_options) {
    password = members.hash_password("a-password", earlier)
    earlier.change(rules.no_caller(), (db, tx) => {
      var player_ids = List<Text>()
      for name in names {
        id = members.add_account(edit tx, "{name}@example.com", password, earlier).id
        db.names.put(id, name)
        if name != "Mal" { player_ids.push(id) }
      }

      host_id = player_ids[0]
      db.games.put("g", EarlierGame { title: "Friday", code: "A", host_id, player_ids })
      db.rounds.put(("g", 1), Private("g", EarlierRound {
        setter_id: host_id,
        puzzle: puzzle.read(typed),
        guessers: List.filled_by(3, i => EarlierGuesser {
          id: player_ids[i + 1],
          missing: Ring.all[i],
          first: answer,
          second: answer,
        }),
      }))
    })
  }
}

fn start_with_earlier_game(typed: PuzzleText, answer: Answer?) -> Party {
  scenarios.main_host().run_function(() => save_earlier_game(typed, answer))
  start([])
  users = names.map(name => signed_in(name))
  Party { id: "g", ann: users[0], bo: users[1], cy: users[2], di: users[3] }
}

test "an earlier game has no clock until its next round, whose time runs on through a stop"
    with scenarios {
  scenarios.run(main.main, autostart: false, () => {
    party = start_with_earlier_game(piano, none)
    Party { id, ann, bo, .. } = copy party
    expect party.overview().guess_time is :no_clock and party.sitting_out().is_empty()

    expect bo.send(Server.games.set_clock(id, :one_minute)) fails e and e.kind is :forbidden
    ann.send(Server.games.set_clock(id, :one_minute))
    wait(24h)
    expect bo.send(Server.moves.move_on(id, 1, :first)) fails e and e.message.contains("no clock")

    ann.send(Server.moves.call_off(id, 1))
    ann.send(Server.puzzles.write(id, leaf))
    ann.send(Server.dealing.deal(id, 2))
    kill()
    wait(2m)
    start([])
    move_on = Server.moves.move_on(id, 2, :first)
    expect signed_in("Mal").send(move_on) fails e and e.kind is :not_found
    bo.send(move_on)
    expect party.round_for(bo).stage is :called_off and party.sitting_out() == ["Bo", "Cy", "Di"]
  })
}

test "an earlier game's word is refused, and isn't offered" with scenarios {
  scenarios.run(main.main, autostart: false, () => {
    party = start_with_earlier_game(with_word("anchor"), :passed)
    expect save(party, party.bo, "anchor") == refusal(1)
    offered = party.bo.send(Server.word_ideas.unused(party.id))
    expect offered == word_ideas.all_ideas().filter(it => it != "anchor")
  })
}
