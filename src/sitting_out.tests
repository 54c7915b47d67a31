// Sitting out and coming back.
import calls
import test_tabs { css }
import server/scenarios
import ../share/ring { Ring }
import ./account { joined }
import ./dealing
import ./main { play }
import ./moves
import ./party { Party, gathered, seated }
import ./players
import ./puzzles
import ./round
import ./sample_puzzles { leaf, piano }
import ./screens { rings, settle, sitting_out_notice, tab_of }

with scenarios, test_tabs

test "someone sitting out gets no pair, and their puzzle waits until they're back" {
  play(() => {
    party = gathered()
    Party { id, ann, bo, cy, di, .. } = copy party
    guessers = [copy ann, di, seated("Ed", ann, id)]
    bo.send(Server.puzzles.write(id, leaf))
    cy.send(Server.puzzles.write(id, piano))
    tab = tab_of(bo, party)
    tab.click("Sit out")
    expect tab.is_visible(sitting_out_notice) and not tab.is_visible("Sit out")

    ann.send(Server.dealing.deal(id, 1))
    dealt = party.round_for(cy)
    expect dealt.is_setter and dealt.guessers.map(it => it.name) == ["Ann", "Di", "Ed"]
    expect Ring.all.all(ring => dealt.guessers.any(it => it.seen.missing == ring))

    settle()
    expect tab.is_visible("You're watching")
    tab.click("I'm back")
    expect tab.is_visible("You're in from the next round")
      and not tab.is_visible(sitting_out_notice)
    expect bo.send(Server.moves.guess(id, 1, :first, "piano")) fails e and e.kind is :forbidden
    for guesser in guessers {
      expect rings(tab) == ["?", "?", "?"]
      guesser.send(Server.moves.pass(id, 1, :first))
      settle()
    }

    expect rings(tab) == ["keys", "pedals", "strings"]
    for guesser in guessers { guesser.send(Server.moves.pass(id, 1, :second)) }
    ann.send(Server.dealing.deal(id, 2))
    next = party.round_for(bo)
    expect next.word == "leaf" and next.guessers.map(it => it.name) == ["Ann", "Cy", "Di", "Ed"]
  })
}

test "the host sits someone out, only they come back, and the round in play isn't changed" {
  play(() => {
    party = gathered()
    Party { id, ann, bo, cy, di, .. } = copy party
    bo.send(Server.puzzles.write(id, piano))
    expect bo.send(Server.players.sit_out(id, party.id_of("Cy"))) fails e and e.kind is :forbidden
    host = tab_of(ann, party)
    host.click("Options for Cy")
    host.click("Sit Cy out")
    host.click("Sit them out")
    expect tab_of(di, party).texts(css(".players small"))
      == ["Host · No puzzle yet", "Puzzle ready", "Sitting out · No puzzle yet", "No puzzle yet"]

    expect host.is_visible(
      "A round needs 4 players who are in. Waiting for 1 more to come back or join."
    )
    expect not host.is_visible("Deal round 1")
    expect ann.send(Server.dealing.deal(id, 1)) fails e and e.message.contains("who are in")
    expect bo.send(Server.puzzles.mine(id)) == piano
    ann.send(Server.players.come_back(id))
    expect party.sitting_out() == ["Cy"]

    cy.send(Server.players.come_back(id))
    ann.send(Server.dealing.deal(id, 1))
    di.send(Server.players.sit_out(id, party.id_of("Di")))
    for (attempt, stage) in [
      (round.Attempt.first, round.Stage.first_guesses),
      (:second, :second_guesses),
    ] {
      for guesser in [copy ann, copy cy] { guesser.send(Server.moves.pass(id, 1, attempt)) }
      expect party.round_for(di).stage == stage
      di.send(Server.moves.guess(id, 1, attempt, "piano"))
    }

    expect party.points() == [0, 0, 0, 5] and party.sitting_out() == ["Di"]
  })
}

test "a host who sits out still hosts, and can write and edit a puzzle that isn't dealt" {
  play(() => {
    party = gathered()
    Party { id, ann, bo, .. } = copy party
    _ = seated("Ed", ann, id)
    ann.send(Server.players.sit_out(id, party.id_of("Ann")))
    ann.send(Server.puzzles.write(id, piano))
    expect ann.send(Server.puzzles.revise(id, calls.Edit.of(piano, leaf))) == leaf
    expect tab_of(bo, party).is_visible("Waiting for someone who is in to write a puzzle.")
    expect ann.send(Server.dealing.deal(id, 1)) fails e and e.message.contains("puzzle ready")

    bo.send(Server.puzzles.write(id, piano))
    ann.send(Server.dealing.deal(id, 1))
    expect party.round_for(ann).guessers.map(it => it.name) == ["Cy", "Di", "Ed"]
    expect ann.send(Server.puzzles.mine(id)) == leaf
  })
}

test "whoever joins again is in, but the link alone brings nobody back" {
  is_removed = each(false, true)
  play(() => {
    party = gathered()
    Party { id, ann, bo, .. } = copy party
    bo_id = party.id_of("Bo")
    bo.send(Server.players.sit_out(id, bo_id))
    _ = bo.send(Server.players.join(party.overview().code))
    expect party.sitting_out() == ["Bo"]

    if is_removed {
      ann.send(Server.players.remove(id, bo_id))
    } else {
      bo.send(Server.players.leave(id))
    }

    for sender in [ann, copy bo, joined("Mal")] {
      expect sender.send(Server.players.sit_out(id, bo_id)) fails e and e.kind is :not_found
    }

    _ = bo.send(Server.players.join(party.overview().code))
    expect party.sitting_out().is_empty()
  })
}
