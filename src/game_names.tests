import tasks
import test_tabs { css }
import server/scenarios { TestClient }
import ./account { joined }
import ./dealing
import ./games
import ./main { play }
import ./moves
import ./overview
import ./party { id_in_game, seated }
import ./players
import ./puzzles
import ./round { Attempt }
import ./rounds
import ./sample_puzzles { piano }
import ./screens { settle }

// What accounts with these names are called, once they've joined one game in this order.
fn names_given(own_names: List<Text>) -> List<Text> {
  var db = State {}
  for i, own in own_names {
    db.names.put("user{i}", own)
    give(edit db, "g", "user{i}")
  }

  List.filled_by(own_names.size, i => name_of(db, "g", "user{i}"))
}

test names_given {
  ["Sam", "Ann", "sam", "Sam"]              => ["Sam", "Ann", "sam (2)", "Sam (3)"]
  ["Sam", "Sam", "Sam (2)"]                 => ["Sam", "Sam (2)", "Sam (2) (2)"]
  ["Sam", "SAM (3)", "Sam", "Sam"]          => ["Sam", "SAM (3)", "Sam (2)", "Sam (4)"]
  ["Zoë", "ZOË", "Zoe\u{308}", "Zoe"]       => ["Zoë", "ZOË (2)", "Zoe\u{308} (3)", "Zoe"]
  ["Sam", "Sam ", "S\u{200b}am"]            => ["Sam", "Sam (2)", "S\u{200b}am (3)"]
  ["Jo Li", "Jo  Li", "Jo\u{a0}Li", "JoLi"] => ["Jo Li", "Jo  Li (2)", "Jo\u{a0}Li (3)", "JoLi"]
}

const alike: List<Text> = ["Sam", "sam", "Sam (2)", "SAM (3)", "Sam (2) (2)", "Ann"]

type Pick = Int where 0 <= it < 6

test "everyone gets the lowest number that tells them from those before them" (picks: List<Pick>) {
  given = names_given(picks.map(pick => alike[pick]))
  for i, pick in picks {
    taken = given[..i].map(it => it.lower_ascii())
    choices = [copy alike[pick]] + List.filled_by(i, n => "{alike[pick]} ({n + 2})")
    expect choices.first_where(it => not taken.has(it.lower_ascii())) == given[i]
  }
}

// The two blanks, and all that Unicode says control the direction of text.
fn hidden_chars() -> List<Char> {
  var all: List<Char> = ['\u{2800}', '\u{fffc}']
  for range in (unicode.property_ranges("Bidi_Control") else never).chunks(2) {
    for code in range[0]..=range[1] { all.push(Char.of(code) else never) }
  }

  all
}

// Each pair of numbers picks a place in the name, and a character to hide there.
fn disguised(name: Str, places: [(u8, u8)]) -> Text {
  hidden = hidden_chars()
  var pieces = List.filled_by(name.size, i => Text(name[i..i + 1]))
  for (at, which) in places {
    pieces.insert(Int(at) % (pieces.size + 1), "{hidden[Int(which) % hidden.size]}")
  }

  pieces.join("")
}

// An account's name has up to 100 characters, and the longest of `alike` has 11.
type Places = List<(u8, u8)> where it.size <= 89
type Joiners = List<(Pick, Places)>

test "blanks and direction controls have no effect on the names that are given" (joiners: Joiners) {
  expect names_given(joiners.map(((pick, places)) => disguised(alike[pick], places)))
    == names_given(joiners.map(((pick, _)) => alike[pick]))
}

test "a name that was given with one of those is kept, and is taken" {
  had: Text = "Sam{each(hidden_chars())}"
  var db = State {}
  db.game_names.put(("g", "earlier"), had)
  db.names.put("newcomer", "Sam")
  for id in ["earlier", "newcomer"] { give(edit db, "g", id) }
  expect name_of(db, "g", "earlier") == had and name_of(db, "g", "newcomer") == "Sam (2)"
}

fn names_for(player: TestClient, game_id: Str) -> List<Text> {
  player.send(Server.overview.of_game(game_id)).players.map(it => it.name)
}

test "namesakes keep their numbers, whoever leaves or comes back" with scenarios {
  play(() => {
    host = joined("Sam")
    id = host.send(Server.games.start("Friday"))
    ann = seated("Ann", host, id)
    (second, third) =
      (seated("sam", host, id, login: "sam2"), seated("Sam", host, id, login: "sam3"))
    expect names_for(ann, id) == ["Sam", "Ann", "sam (2)", "Sam (3)"]

    ann.send(Server.puzzles.write(id, piano))
    host.send(Server.dealing.deal(id, 1))
    for attempt in Attempt.all {
      second.send(Server.moves.guess(id, 1, attempt, "piano"))
      for other in [copy host, copy third] { other.send(Server.moves.pass(id, 1, attempt)) }
    }

    second.send(Server.players.leave(id))
    expect ann.send(Server.rounds.numbered(id, 1)).guessers.map(it => (it.name, it.seen.points))
      == [("Sam", 0), ("Sam (3)", 0), ("sam (2)", 5)]
    _ = seated("Sam", host, id, login: "sam4")
    expect names_for(ann, id) == ["Sam", "Ann", "Sam (3)", "Sam (4)"]

    _ = second.send(Server.players.join(ann.send(Server.overview.of_game(id)).code))
    leader = copy ann.send(Server.overview.of_game(id)).players[0]
    expect leader.name == "sam (2)" and leader.points == 5
    expect names_for(second, second.send(Server.games.start("Sunday"))) == ["sam"]
    expect second.send(Server.account.my_name()) == "sam"
  })
}

test "each screen that names a namesake has their number" with scenarios, test_tabs {
  play(() => {
    first = joined("Sam")
    id = first.send(Server.games.start("Friday"))
    others = ["sam2", "sam3", "sam4"].map(login => seated("Sam", first, id, login: login))
    code = first.send(Server.overview.of_game(id)).code
    first.send(Server.players.hand_over(id, id_in_game("Sam (2)", first, id)))
    others[1].send(Server.puzzles.write(id, piano))

    tab = first.open_tab("/")
    expect tab.is_visible("Sam, Sam (2), Sam (3), Sam (4)")
    tab.visit("/join/{code}")
    expect tab.is_visible("Sam (2) invites you to")
    tab.visit("/games/{id}/scores")
    expect tab.texts(css(".player-name")) == ["Sam (you)", "Sam (2)", "Sam (3)", "Sam (4)"]
    expect tab.texts(css("tbody tr"))[3] == "Sam (4) 1 0 0 0 0"
    tab.click("Play")
    expect tab.is_visible("Sam (3)'s puzzle is up. Waiting for Sam (2) to deal.")

    others[0].send(Server.dealing.deal(id, 1))
    for guesser in [first, copy others[0]] { guesser.send(Server.moves.pass(id, 1, :first)) }
    settle()
    expect tab.is_visible("Round 1 · Sam (3)'s puzzle") and tab.is_visible("Waiting for Sam (4)")
  })
}

test "blanks don't make a name different, and nothing turns one round" with scenarios, test_tabs {
  play(() => {
    host = joined("Sam")
    id = host.send(Server.games.start("Friday"))
    code = host.send(Server.overview.of_game(id)).code
    for i, name in ["Sam\u{2800}", "Sam\u{fffc}", "\u{202e}maS", "maS", "שרה", "\u{202e}"] {
      _ = joined(name, login: "guest{i}").send(Server.players.join(code))
    }

    expect host.open_tab("/games/{id}").texts(css(".player-name"))
      == ["Sam (you)", "Sam (2)", "Sam (3)", "maS", "maS (2)", "שרה", ""]
  })
}

test "namesakes who join at once get different numbers" with scenarios {
  play(() => {
    ann = joined("Ann")
    id = ann.send(Server.games.start("Friday"))
    code = ann.send(Server.overview.of_game(id)).code
    sams = ["sam1", "sam2", "sam3"].map(login => joined("Sam", login: login))
    _ = tasks.map_index(3, i => sams[i].post_call(Server.players.join(code)))
    expect names_for(ann, id) == ["Ann", "Sam", "Sam (2)", "Sam (3)"]
  })
}
