// Plays random games on the server and on a plain model of NOTES.md, which shares no code with it.
// They have to agree on which moves are allowed, whose turn it is, who hosts, who is sitting out,
// which words are used and what everyone has scored.
import calls
import random
import server/scenarios { TestClient, move_clock }
import ../share/guess_time { GuessTime }
import ./account { joined }
import ./dealing
import ./games
import ./hosting
import ./main { play }
import ./moves
import ./overview
import ./party { id_in_game }
import ./players
import ./puzzle { PuzzleText }
import ./puzzles
import ./round { Attempt }
import ./rounds
import ./sample_puzzles { leaf }

// Players are numbered by their place here, and first join in this order.
const account_names: List<Text> = ["Ann", "Sam", "sam", "Di", "Sam", "ANN"]
const names: List<Text> = ["Ann", "Sam", "sam (2)", "Di", "Sam (3)", "ANN (2)"]

// The model knows each secret word by a number, and on the server word 7 is "7leaf". Guesses get
// their round's number too, and only a typo and the plural are near. An empty text is a pass.
fn puzzle_with(word: Int) -> PuzzleText { PuzzleText { ..leaf, word: "{word}leaf" } }

const answers: List<Text> = ["leaf", "laef", "leaves", "tree", "book", ""]
const near_answers: List<Text> = ["laef", "leaves"]

// The model counts in minutes. A game takes a few seconds more on the server, which can't matter.
table minutes_in(guess_time: GuessTime) -> Int? {
  :no_clock     => none
  :one_minute   => 1
  :two_minutes  => 2
  :five_minutes => 5
  :one_hour     => 60
  :one_day      => 1440
}

const pauses: List<Int> = [1, 1, 1, 2, 4, 5, 59, 60, 1439, 1440]

type Move =
  | join
  | join_by_old_code(Text)
  | change_code
  | leave
  | remove(Int)
  | hand_over(Int)
  | write(Int)
  | revise(Int)
  | deal
  | guess(Attempt, Text)
  | skip(Attempt, Int)
  | rule(Text, Bool)
  | call_off
  | end
  | sit_out(Int)
  | come_back
  | set_clock(GuessTime)
  | move_on(Attempt)
  | ask
  | answer
  | take_over

data ModelRound {
  setter: Int,
  word: Int,
  pairs: Map<Int, Int>,                        // by guesser
  guesses: Map<(Int, Attempt), Text> = Map(),  // A skip is "skipped".
  rulings: Map<Text, Bool> = Map(),
  is_called_off: Bool = false,
  minutes: Int?,
  minutes_used: Int = 0,
}

fn ModelRound.has_all(self, attempt: Attempt) -> Bool {
  @pairs.all((guesser, _) => @guesses.has((guesser, attempt)))
}

fn ModelRound.is_scored(self) -> Bool {
  @has_all(:second) and near_answers.all(it => @rulings.has(it) or not @guesses.values().has(it))
}

fn ModelRound.is_right(self, guesser: Int, attempt: Attempt) -> Bool {
  @guesses.get((guesser, attempt)) is some(word) and (word == "leaf" or @rulings.get(word) == true)
}

fn ModelRound.points(self, player: Int) -> Int {
  if not @is_scored() { return 0 }
  if player == @setter {
    has_misled = @pairs.all((guesser, _) => not @is_right(guesser, :first))
    solvers = @pairs.count((guesser, _) => @is_right(guesser, :second))
    return if has_misled and solvers > @pairs.size / 2 { 5 } else { 0 }
  }

  (if @is_right(player, :first) { 3 } else { 0 }) + (if @is_right(player, :second) { 2 } else { 0 })
}

fn ModelRound.lock(edit self, guesser: Int, attempt: Attempt, word: Text) -> Bool {
  pair = @pairs.get(guesser) else return false
  if @is_called_off or @guesses.has((guesser, attempt)) { return false }
  if attempt is :second and not @has_all(:first) { return false }
  holders =
    @pairs.count((other, held) => held == pair and @guesses.get((other, :first)) != "skipped")
  if word == "skipped" and attempt is :first and holders == 1 { return false }
  @guesses[(guesser, attempt)] = word
  if attempt is :first and @has_all(:first) { @minutes_used = 0 }
  true
}

// Returns those who were awaited, or none if it's refused.
fn ModelRound.move_on(edit self, attempt: Attempt) -> List<Int>? {
  if @is_called_off or @minutes_used < try @minutes { return none }
  if @has_all(attempt) or (attempt is :second and not @has_all(:first)) { return none }
  awaited = @pairs.keys().filter(it => not @guesses.has((it, attempt)))
  triers = @pairs.keys().filter(it => (@guesses.get((it, :first)) else "skipped") != "skipped")
  if Set.of(triers.filter_map(it => @pairs.get(it))).size < 3 {
    @is_called_off = true
  } else {
    for guesser in awaited { expect @lock(guesser, attempt, "skipped") }
  }

  awaited
}

data Model {
  host: Int = 0,
  seated: List<Int> = [0],
  ready: Map<Int, Int> = Map(),  // each waiting word, by its writer
  played: List<ModelRound> = [],
  old_codes: List<Text> = [],
  is_over: Bool = false,
  out: Set<Int> = Set(),
  minutes: Int? = none,
  host_minutes_left: Int? = none,
}

fn Model.players_in(self) -> List<Int> { @seated.filter(it => not @out.has(it)) }

fn Model.pause(edit self, minutes: Int) {
  if not @played.is_empty() { @played[@played.size - 1].minutes_used += minutes }
  @host_minutes_left = @host_minutes_left.map(left => left - minutes)
}

fn Model.is_mid_round(self) -> Bool {
  @played.last() is some(last) and not last.is_called_off and not last.is_scored()
}

fn Model.next_setter(self) -> Int? {
  for turns in 0..=@played.size {
    for player in @players_in() {
      had = @played.count(it => it.setter == player and not it.is_called_off)
      if @ready.has(player) and had == turns { return player }
    }
  }

  none
}

// The latest round that this player knows to have had this word.
fn Model.used_in(self, player: Int, word: Int) -> Int? {
  @played
    .find_last_where(it => it.word == word and (it.setter == player or it.has_all(:second)))
    .map(at => at + 1)
}

fn Model.repeated_round(self, player: Int) -> Int? { @used_in(player, try @ready.get(player)) }

fn Model.unseat(edit self, player: Int) -> Bool {
  if player == @host or not @seated.has(player) { return false }
  @seated.retain(other => other != player)
  _ = @ready.swap_remove(player)
  true
}

// Returns whether the move is allowed. A new round's pairs are random, so the test fills them in.
fn Model.make(edit self, player: Int, move: Move) -> Bool {
  if move is :join_by_old_code(_) { return false }
  if @is_over or (move is not :join and not @seated.has(player)) { return false }
  is_for_anyone = move is :join
      | :leave
      | :write(_)
      | :revise(_)
      | :guess(_, _)
      | :come_back
      | :move_on(_)
    or move == :sit_out(player)
  if not is_for_anyone and (player == @host) == (move is :ask | :take_over) { return false }
  match move {
    :join => if not @seated.has(player) {
      @seated.push(player)
      _ = @out.swap_remove(player)
    }
    :change_code => {}
    :leave => return @unseat(player)
    :remove(other) => return @unseat(other)
    :hand_over(other) if @seated.has(other) => (@host, @host_minutes_left) = (other, none)
    :sit_out(other) if @seated.has(other) => _ = @out.add(other)
    :come_back => _ = @out.swap_remove(player)
    :set_clock(choice) => @minutes = minutes_in(choice)
    :move_on(attempt) if not @played.is_empty() => {
      awaited = @played[@played.size - 1].move_on(attempt) else return false
      for guesser in awaited { _ = @out.add(guesser) }
    }
    :ask => @host_minutes_left = @host_minutes_left else max(5, @minutes else 1440)
    :answer => @host_minutes_left = none
    :take_over if @host_minutes_left is some(left) and left <= 0 => {
      _ = @out.add(@host)
      (@host, @host_minutes_left) = (player, none)
    }
    :write(word) | :revise(word) => {
      if @ready.has(player) != (move is :revise(_)) { return false }
      if @used_in(player, word) is not none { return false }
      @ready[player] = word
    }
    :deal if not @is_mid_round() and @players_in().size >= 4 => {
      setter = @next_setter() else return false
      word = @ready.swap_remove(setter) else never
      @played.push(ModelRound { setter, word, pairs: Map(), minutes: @minutes })
    }
    :end if not @is_mid_round() => @is_over = true
    else => return not @played.is_empty() and @played[@played.size - 1].make(player, move)
  }

  true
}

fn ModelRound.make(edit self, player: Int, move: Move) -> Bool {
  match move {
    :guess(attempt, word) => return @lock(player, attempt, word)
    :skip(attempt, other) => return @lock(other, attempt, "skipped")
    :rule(word, does_count) if @has_all(:second) => {
      if word == "leaf" or not @guesses.values().has(word) { return false }
      @rulings[word] = does_count
    }
    :call_off if not @has_all(:first) => @is_called_off = true
    else => return false
  }

  true
}

// Each player's place, name and points, from the leader down.
fn Model.scores(self) -> List<(Int, Text, Int)> {
  totals = @seated.map(player => (player, @played.sum(it => it.points(player))))
  totals
    .map(((player, points)) => (1 + totals.count(it => it.1 > points), copy names[player], points))
    .sorted_by(it => it.0)
}

// Most moves are ones that a game needs, so that it gets somewhere. Any player may try any other.
fn Model.random_move(self, edit rng: random.Rng) -> (Int, Move) {
  (anyone, other) = (rng.below(names.size), rng.below(names.size))
  player = if rng.below(5) == 0 { anyone } else { @host }
  is_second = @played.last()?.has_all(:first) == true
  attempt: Attempt = if is_second != (rng.below(8) == 0) { :second } else { :first }
  word = answers[if attempt is :second and rng.below(2) == 0 { 0 } else { rng.below(answers.size) }]
  if rng.below(3) == 0 { return @random_absence(edit rng, player, attempt) }
  match rng.below(if @is_mid_round() { 100 } else { 50 }) {
    0 => (player, if @played.size > 2 { :end } else { :call_off })
    1 => (player, :call_off)
    2 => (anyone, :leave)
    3 => (player, :remove(other))
    4..=5 => (player, :hand_over(other))
    6 => (player, :change_code)
    7 if not @old_codes.is_empty() =>
      (anyone, :join_by_old_code(@old_codes[rng.below(@old_codes.size)]))
    7..=15 => (anyone, :join)
    16..=21 => (anyone, :write(rng.below(@played.size + 2)))
    22..=23 => (anyone, :revise(rng.below(@played.size + 2)))
    24..=33 => (player, :deal)
    34..=43 => (player, :rule(answers[rng.below(4)], rng.below(2) == 0))
    44..=53 => (player, :skip(attempt, other))
    else => (anyone, :guess(attempt, word))
  }
}

fn Model.random_absence(self, edit rng: random.Rng, host: Int, attempt: Attempt) -> (Int, Move) {
  (anyone, other) = (rng.below(names.size), rng.below(names.size))
  match rng.below(24) {
    0 => (host, :sit_out(other))
    1 => (anyone, :sit_out(anyone))
    2..=4 => (host, :set_clock(GuessTime.all[rng.below(6)]))
    5..=8 => (anyone, :move_on(attempt))
    9..=10 => (anyone, :ask)
    11 => (host, :answer)
    12..=14 => (anyone, :take_over)
    else => (@seated.first_where(it => @out.has(it)) else anyone, :come_back)
  }
}

data Table { id: Text, clients: List<TestClient>, user_ids: List<Text> }

// Returns whether the server accepted the move. Anything but a plain refusal fails the test.
fn Table.make(self, player: Int, move: Move, code: Text, model: Model) -> Bool {
  (client, number) = (copy @clients[player], model.played.size)
  prefix = model.played.last()?.word else 0
  reply = match move {
    :join => client.post_call(Server.players.join(code))
    :join_by_old_code(old_code) => client.post_call(Server.players.join(old_code))
    :change_code => client.post_call(Server.players.change_code(@id))
    :leave => client.post_call(Server.players.leave(@id))
    :remove(other) => client.post_call(Server.players.remove(@id, @user_ids[other]))
    :hand_over(other) => client.post_call(Server.players.hand_over(@id, @user_ids[other]))
    :write(word) => client.post_call(Server.puzzles.write(@id, puzzle_with(word)))
    :revise(word) => {
      change = calls.Edit.of(puzzle_with(model.ready.get(player) else 0), puzzle_with(word))
      client.post_call(Server.puzzles.revise(@id, change))
    }
    :deal => client.post_call(Server.dealing.deal(@id, number + 1))
    :guess(attempt, "") => client.post_call(Server.moves.pass(@id, number, attempt))
    :guess(attempt, word) =>
      client.post_call(Server.moves.guess(@id, number, attempt, "{prefix}{word}"))
    :skip(attempt, other) =>
      client.post_call(Server.moves.skip(@id, number, attempt, @user_ids[other]))
    :rule(word, counts) =>
      client.post_call(Server.moves.rule_on(@id, number, "{prefix}{word}", counts))
    :call_off => client.post_call(Server.moves.call_off(@id, number))
    :end => client.post_call(Server.games.end(@id))
    :sit_out(other) => client.post_call(Server.players.sit_out(@id, @user_ids[other]))
    :come_back => client.post_call(Server.players.come_back(@id))
    :set_clock(choice) => client.post_call(Server.games.set_clock(@id, choice))
    :move_on(attempt) => client.post_call(Server.moves.move_on(@id, number, attempt))
    :ask => client.post_call(Server.hosting.ask(@id))
    :answer => client.post_call(Server.hosting.answer(@id))
    :take_over => client.post_call(Server.hosting.take_over(@id))
  }

  expect reply.status() is 200 | 400 | 403 | 404
  reply.status() == 200
}

// Everyone joins, which shows their ids.
fn full_table() -> Table {
  clients = List.filled_by(names.size, i => joined(account_names[i], login: "player{i}"))
  id = clients[0].send(Server.games.start("Friday"))
  code = clients[0].send(Server.overview.of_game(id)).code
  for client in clients { _ = client.send(Server.players.join(code)) }
  user_ids = names.map(name => id_in_game(name, clients[0], id))
  Table { id, clients, user_ids }
}

test "a random game goes as a plain model of the rules says" (seed: u64) with scenarios {
  set_time_limit(5m)
  play(() => {
    friends = full_table()
    var model = Model { seated: [0, 1, 2, 3, 4, 5] }, rng = random.new(seed)
    var shown = friends.clients[0].send(Server.overview.of_game(friends.id))
    for _ in 0..450 {
      if rng.below(15) == 0 {
        minutes = pauses[rng.below(pauses.size)]
        move_clock(1m * minutes)
        model.pause(minutes)
      }

      (player, move) = model.random_move(edit rng)
      is_accepted = friends.make(player, move, shown.code, model)
      expect (move, is_accepted) == (move, model.make(player, move))
      if is_accepted and move is :change_code | :remove(_) { model.old_codes.push(shown.code) }

      host = friends.clients[model.host]
      if is_accepted and move is :deal {
        dealt = host.send(Server.rounds.numbered(friends.id, model.played.size))
        players_in = model.players_in()
        edit last = model.played[model.played.size - 1]
        last.pairs =
          Map.of(dealt.guessers, it => (names.find(it.name) else never, Int(it.seen.missing)))
        expect dealt.setter == names[last.setter]
        expect last.pairs.keys().sorted() == players_in.filter(it => it != last.setter).sorted()
      }

      if model.seated.has(player) {
        flagged = friends.clients[player].send(Server.puzzles.repeated_round(friends.id))
        expect flagged == model.repeated_round(player)
      }

      shown = host.send(Server.overview.of_game(friends.id))
      expect shown.standings.map(it => (it.place, it.name, it.points)) == model.scores()
      expect shown.next_setter == model.next_setter().map(setter => copy names[setter])
      expect shown.is_host and shown.is_mid_round == model.is_mid_round()
      expect shown.players.filter(it => not it.is_sitting_out).map(it => it.name).sorted()
        == model.players_in().map(it => copy names[it]).sorted()
    }
  })
}
