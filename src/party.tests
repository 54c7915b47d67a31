// The friends who play in most scenes, and the moves that they make. This file has no tests.
import server/scenarios { TestClient }
import ./account { joined }
import ./dealing
import ./games
import ./moves
import ./overview { Overview }
import ./players
import ./puzzles
import ./round { Attempt }
import ./rounds { ShownRound }
import ./sample_puzzles { piano, shark, with_word }

// Ann is the host, and the others joined in this order.
pub data Party { id: Text, ann: TestClient, bo: TestClient, cy: TestClient, di: TestClient }

pub fn gathered() -> Party {
  ann = joined("Ann")
  id = ann.send(Server.games.start("Friday night"))
  (bo, cy, di) = (seated("Bo", ann, id), seated("Cy", ann, id), seated("Di", ann, id))
  Party { id, ann, bo, cy, di }
}

// Returns someone new, who has joined the host's game.
pub fn seated(name: Str, host: TestClient, game_id: Str, tag: Str = "") -> TestClient {
  newcomer = joined(name, tag)
  _ = newcomer.send(Server.players.join(host.send(Server.overview.of_game(game_id)).code))
  newcomer
}

pub fn Party.overview(self) -> Overview { @ann.send(Server.overview.of_game(@id)) }

pub fn Party.id_of(self, name: Str) -> Text {
  @overview().players.first_where(it => it.name == name)?.id else panic("they aren't playing")
}

pub fn Party.sitting_out(self) -> List<Text> {
  @overview().players.filter(it => it.is_sitting_out).map(it => it.name).sorted()
}

// Each player's points, in the order of their names.
pub fn Party.points(self) -> List<Int> {
  @overview().players.sorted_by(it => it.name).map(it => it.points)
}

// Di sets PIANO as the first round, so Ann, Bo and Cy guess.
pub fn Party.deal_piano(self) {
  @di.send(Server.puzzles.write(@id, piano))
  @ann.send(Server.dealing.deal(@id, 1))
}

pub fn Party.round_for(self, player: TestClient) -> ShownRound {
  player.send(Server.rounds.latest(@id)) else panic("no round has been dealt")
}

pub fn Party.guessers(self) -> List<TestClient> { [copy @ann, copy @bo, copy @cy] }

// Ann, Bo and Cy answer in turn, in the first round. An empty text is a pass.
pub fn Party.all_guess(self, attempt: Attempt, answers: [Str]) {
  guessers = @guessers()
  for i, word in answers {
    if word.is_empty() {
      guessers[i].send(Server.moves.pass(@id, 1, attempt))
    } else {
      guessers[i].send(Server.moves.guess(@id, 1, attempt, word))
    }
  }
}

// Plays a round with this word until it's scored. It has to be the setter's turn.
pub fn Party.play_round(self, setter: TestClient, word: Str) {
  setter.send(Server.puzzles.write(@id, with_word(word)))
  @ann.send(Server.dealing.deal(@id, @overview().rounds_dealt + 1))
  expect @round_for(setter).is_setter
  @pass_to_the_end()
}

// Each of the four passes on every guess that they have left in the latest round.
pub fn Party.pass_to_the_end(self) {
  for attempt in Attempt.all {
    for player in @guessers() + [copy @di] {
      shown = @round_for(player)
      mine = shown.guessers.first_where(it => it.is_me)?.seen else continue
      guess = if attempt is :first { mine.first } else { mine.second }
      if not guess.is_locked { player.send(Server.moves.pass(@id, shown.number, attempt)) }
    }
  }
}

// Di wins round 1 for 5 points, and Ann and Cy get 2. In round 2, Di's first guess gives Bo's word
// away for 3, Ann gets it both times for 5, and Cy's near spelling is still waiting for a ruling.
pub fn two_rounds_in() -> Party {
  party = gathered()
  party.deal_piano()
  party.all_guess(:first, ["harp", "kite", "car"])
  party.all_guess(:second, ["piano", "organ", "piano"])

  party.bo.send(Server.puzzles.write(party.id, shark))
  party.ann.send(Server.dealing.deal(party.id, 2))
  guessers = [copy party.ann, copy party.cy, copy party.di]
  for i, word in ["shark", "bank", "shark"] {
    guessers[i].send(Server.moves.guess(party.id, 2, :first, word))
  }

  for i, word in ["shark", "sharks", "fish"] {
    guessers[i].send(Server.moves.guess(party.id, 2, :second, word))
  }

  party
}

// Returns why a new puzzle with this word is refused, or "taken" if it's now waiting.
pub fn Party.try_word(self, writer: TestClient, word: Str) -> Text {
  writer.send(Server.puzzles.write(@id, with_word(word))) catch e {
    expect e.field == "word" and writer.send(Server.puzzles.mine(@id)) is none
    return e.message
  }

  "taken"
}

pub fn used_in_round(number: Int) -> Text { "That was the word in round {number}. Pick another." }
