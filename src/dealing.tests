import tasks
import test_tabs
import server/scenarios
import ./account { joined }
import ./games
import ./main { play }
import ./moves
import ./party { Party, gathered, seated }
import ./puzzle
import ./puzzles
import ./rounds
import ./sample_puzzles { leaf, piano, with_word }
import ./screens { tab_of }

with scenarios

test "the deal gives three guessers three different pairs, and uses the puzzle up" {
  play(() => {
    party = gathered()
    party.deal_piano()
    seen = party.guessers().map(it => party.round_for(it))
    expect seen.all(round => round.word is none and round.setter == "Di")
    expect seen.map(round => Ring.all.filter_map(ring => round.clues.get(ring)).join("+")).sorted()
      == ["keys+pedals", "keys+strings", "pedals+strings"]
    expect party.round_for(party.di).word == "piano"
    expect party.di.send(Server.puzzles.mine(party.id)) is none
  })
}

test "a round needs the host, four players and a puzzle" {
  play(() => {
    ann = joined("Ann")
    id = ann.send(Server.games.start("Friday"))
    (bo, _, deal) = (seated("Bo", ann, id), seated("Cy", ann, id), Server.dealing.deal(id, 1))
    expect ann.send(deal) fails e and e.message.contains("needs 4 players")
    _ = seated("Di", ann, id)
    expect ann.send(deal) fails e and e.message == "Nobody has a puzzle ready yet."
    bo.send(Server.puzzles.write(id, piano))
    expect bo.send(deal) fails e and e.message == "Only the host can do that."
    expect joined("Mal").send(deal) fails e and e.kind is :not_found
    expect bo.send(Server.rounds.latest(id)) is none
    ann.send(deal)
  })
}

test "two presses at once deal one round, and the next has to wait for it" {
  play(() => {
    Party { id, ann, bo, cy, .. } = gathered()
    for setter in [bo, copy cy] { setter.send(Server.puzzles.write(id, piano)) }
    replies = tasks.map_index(2, _ => ann.post_call(Server.dealing.deal(id, 1)))
    expect replies.count(reply => reply.contains("already been dealt")) == 1
    expect ann.send(Server.dealing.deal(id, 2)) fails e and e.message.contains("Finish this round")
    expect cy.send(Server.puzzles.mine(id)) == piano
  })
}

test "an edit that arrives after the deal changes nothing" {
  play(() => {
    party = gathered()
    party.deal_piano()
    late = Server.puzzles.revise(party.id, calls.Edit.of(piano, puzzle.PuzzleText {
      ..piano,
      word: "harp",
    }))

    expect party.di.send(late) fails e and e.message.contains("It has been dealt")
    expect party.round_for(party.di).word == "piano"
  })
}

test "whoever has set fewest goes next, and a round that was called off isn't a turn" {
  play(() => {
    party = gathered()
    party.deal_piano()
    party.all_guess(:first, ["", "", ""])
    party.all_guess(:second, ["", "", ""])
    seated("Ed", party.ann, party.id).send(Server.puzzles.write(party.id, leaf))
    party.di.send(Server.puzzles.write(party.id, leaf))
    expect party.overview().next_setter == "Ed"

    party.cy.send(Server.puzzles.write(party.id, leaf))
    party.ann.send(Server.dealing.deal(party.id, 2))
    expect party.round_for(party.cy).is_setter
    party.ann.send(Server.moves.call_off(party.id, 2))
    party.cy.send(Server.puzzles.write(party.id, with_word("shark")))
    expect party.overview().next_setter == "Cy"
  })
}

// Everyone who is playing has a puzzle waiting at each deal. Returns who set each round.
fn setters_of_next(party: Party, count: Int) -> List<Text> {
  var setters = List<Text>()
  for _ in 0..count {
    game = party.overview()
    for player in game.players.filter(it => not it.has_puzzle) {
      typed = with_word("{player.name}{game.rounds_dealt}")
      party.player(player.name).send(Server.puzzles.write(party.id, typed))
    }

    party.ann.send(Server.dealing.deal(party.id, game.rounds_dealt + 1))
    setters.push(party.round_for(party.ann).setter)
    party.pass_to_the_end()
  }

  setters
}

test "players set in the order they joined, and a latecomer sets until they've caught up" {
  play(() => {
    var party = gathered()
    expect setters_of_next(party, 8) == ["Ann", "Bo", "Cy", "Di", "Ann", "Bo", "Cy", "Di"]
    _ = party.seat("Ed")
    expect setters_of_next(party, 3) == ["Ed", "Ed", "Ann"]
  })
}

test "the pairs aren't dealt in any order that a setter could count on" {
  play(() => {
    party = gathered()
    var deals = Set<List<Ring>>()
    for number in 1..=40 {
      party.deal(party.di, with_word("word{number}"))
      _ = deals.add(party.round_for(party.di).guessers.map(it => it.seen.missing))
      party.ann.send(Server.moves.call_off(party.id, number))
    }

    expect deals.size > 3  // Keeping the guessers in one order would give three at most.
  })
}

test "the 500th round is the last, counting those that were called off" with test_tabs {
  set_time_limit(5m)
  play(() => {
    party = gathered()
    for number in 1..=500 {
      party.di.send(Server.puzzles.write(party.id, with_word("word{number}")))
      if number < 500 {
        party.ann.send(Server.dealing.deal(party.id, number))
      } else {
        tab_of(party.ann, party).click("Deal round 500")
      }

      if number is 1 | 500 {
        party.all_guess(:first, ["", "", ""])
        party.all_guess(:second, List.filled(3, "word{number}"))
      } else {
        party.ann.send(Server.moves.call_off(party.id, number))
      }
    }

    party.di.send(Server.puzzles.write(party.id, piano))
    refusal = "A game can have at most 500 rounds. Start another to play on."
    expect party.ann.send(Server.dealing.deal(party.id, 501)) fails e and e.message == refusal
    expect party.di.send(Server.puzzles.mine(party.id)) == piano

    tab = tab_of(party.ann, party)
    expect tab.is_visible(refusal) and not tab.is_visible("Deal round 501")
    tab.click("End the game")
    tab.click("End it")
    expect tab.is_visible("Di wins with 10 points")
    expect party.overview().players.map(it => it.points) == [10, 4, 4, 4]
  })
}
