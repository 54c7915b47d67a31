// The friends who play in most scenes, and the moves that they make. This file has no tests.
import server/scenarios { TestClient }
import ./account { joined }
import ./dealing
import ./games
import ./moves
import ./overview { Overview }
import ./players
import ./puzzles { PuzzleText }
import ./round { Attempt }
import ./rounds { ShownRound }
import ./sample_puzzles { piano, shark, with_word }

// Ann is the host, and the others joined in this order.
pub data Party {
  id: Text,
  ann: TestClient,
  bo: TestClient,
  cy: TestClient,
  di: TestClient,
  latecomers: Map<Text, TestClient> = Map(),  // by name
}

// ## Who is playing

pub fn gathered() -> Party {
  ann = joined("Ann")
  id = ann.send(Server.games.start("Friday night"))
  (bo, cy, di) = (seated("Bo", ann, id), seated("Cy", ann, id), seated("Di", ann, id))
  Party { id, ann, bo, cy, di }
}

// Returns someone new, who has joined the host's game.
pub fn seated(name: Str, host: TestClient, game_id: Str, login: Str? = none) -> TestClient {
  newcomer = joined(name, login)
  _ = newcomer.send(Server.players.join(host.send(Server.overview.of_game(game_id)).code))
  newcomer
}

// The same, for someone who then guesses along with the rest.
pub fn Party.seat(edit self, name: Str) -> TestClient {
  newcomer = seated(name, @ann, @id)
  @latecomers[name] = copy newcomer
  newcomer
}

pub fn Party.player(self, name: Str) -> TestClient {
  match name {
    "Ann" => @ann
    "Bo" => @bo
    "Cy" => @cy
    "Di" => @di
    else => @latecomers.get(name) else panic("they didn't join by `Party.seat`")
  }
}

pub fn Party.overview(self) -> Overview { @ann.send(Server.overview.of_game(@id)) }

pub fn Party.id_of(self, name: Str) -> Text { id_in_game(name, @ann, @id) }

// The same, in a game that isn't a Party's. `asker` is any of its players.
pub fn id_in_game(name: Str, asker: TestClient, game_id: Str) -> Text {
  asker.send(Server.overview.of_game(game_id)).players.first_where(it => it.name == name)?.id
    else panic("they aren't playing")
}

pub fn Party.sitting_out(self) -> List<Text> {
  @overview().players.filter(it => it.is_sitting_out).map(it => it.name).sorted()
}

// Each player's points, in the order of their names.
pub fn Party.points(self) -> List<Int> {
  @overview().players.sorted_by(it => it.name).map(it => it.points)
}

// ## Rounds

// The setter writes this puzzle, and Ann deals it. It has to be their turn.
pub fn Party.deal(self, setter: TestClient, typed: PuzzleText) {
  setter.send(Server.puzzles.write(@id, typed))
  @ann.send(Server.dealing.deal(@id, @overview().rounds_dealt + 1))
  expect @round_for(setter).is_setter
}

// Di sets PIANO, so Ann, Bo and Cy guess.
pub fn Party.deal_piano(self) { @deal(@di, piano) }

pub fn Party.round_for(self, player: TestClient) -> ShownRound {
  player.send(Server.rounds.latest(@id)) else panic("no round has been dealt")
}

// The latest round's guessers, in the order of their names.
pub fn Party.guessers(self) -> List<TestClient> {
  @round_for(@ann).guessers.map(it => @player(it.name))
}

// They answer in that order, until the answers run out. An empty text is a pass.
pub fn Party.all_guess(self, attempt: Attempt, answers: [Str]) {
  shown = @round_for(@ann)
  for i, word in answers {
    guesser = @player(shown.guessers[i].name)
    if word.is_empty() {
      guesser.send(Server.moves.pass(@id, shown.number, attempt))
    } else {
      guesser.send(Server.moves.guess(@id, shown.number, attempt, word))
    }
  }
}

// Each guesser passes on every guess that they have left in the latest round.
pub fn Party.pass_to_the_end(self) {
  shown = @round_for(@ann)
  for attempt in Attempt.all {
    for guesser in shown.guessers {
      guess = if attempt is :first { guesser.seen.first } else { guesser.seen.second }
      if guess.is_locked { continue }
      @player(guesser.name).send(Server.moves.pass(@id, shown.number, attempt))
    }
  }
}

// Plays a round with this word until it's scored.
pub fn Party.play_round(self, setter: TestClient, word: Str) {
  @deal(setter, with_word(word))
  @pass_to_the_end()
}

// Di wins round 1 for 5 points, and Ann and Cy get 2. In round 2, Di's first guess gives Bo's word
// away for 3, Ann gets it both times for 5, and Cy's near spelling is still waiting for a ruling.
pub fn two_rounds_in() -> Party {
  party = gathered()
  party.deal_piano()
  party.all_guess(:first, ["harp", "kite", "car"])
  party.all_guess(:second, ["piano", "organ", "piano"])
  party.deal(party.bo, shark)
  party.all_guess(:first, ["shark", "bank", "shark"])
  party.all_guess(:second, ["shark", "sharks", "fish"])
  party
}

// ## Used words

// Returns why a new puzzle with this word is refused, or "taken" if it's now waiting.
pub fn Party.try_word(self, writer: TestClient, word: Str) -> Text {
  writer.send(Server.puzzles.write(@id, with_word(word))) catch e {
    expect e.field == "word" and writer.send(Server.puzzles.mine(@id)) is none
    return e.message
  }

  "taken"
}

pub fn used_in_round(number: Int) -> Text { "That was the word in round {number}. Pick another." }
