import tasks
import server/scenarios { anonymous, kill, start }
import server/two_worlds
import ./account { joined, signed_in }
import ./dealing
import ./main { play }
import ./overview
import ./party { Party, gathered, seated }
import ./players
import ./puzzle { PuzzleText }
import ./puzzles
import ./round { said }
import ./rounds
import ./sample_puzzles { leaf, piano }

with scenarios

test "three first guesses at once are all kept, and bring out the third clue" {
  play(() => {
    party = gathered()
    party.deal_piano()
    (guessers, answers) = (party.guessers(), ["harp", "kite", "car"])
    _ = tasks.map_index(
      3,
      i => guessers[i].post_call(Server.moves.guess(party.id, 1, :first, answers[i])),
    )
    shown = party.round_for(party.ann)
    expect shown.guessers.map(it => it.seen.first.answer) == answers.map(it => some(said(it)))
    expect shown.clues.red == "keys"
      and shown.clues.gold == "pedals"
      and shown.clues.blue == "strings"
    expect shown.stage is :second_guesses and shown.word is none
  })
}

test "of two guesses from one player's two devices, one is locked" {
  play(() => {
    party = gathered()
    party.deal_piano()
    replies = tasks.map(
      ["harp", "kite"],
      word => party.bo.post_call(Server.moves.guess(party.id, 1, :first, word)),
    )
    expect replies.count(reply => reply.status() == 200) == 1
    expect replies.count(reply => reply.contains("already locked")) == 1
  })
}

test "the setter, a latecomer and a stranger can't guess or pass" {
  play(() => {
    party = gathered()
    party.deal_piano()
    (latecomer, stranger) = (seated("Ed", party.ann, party.id), joined("Mal"))
    for move in [
      Server.moves.guess(party.id, 1, :first, "piano"),
      Server.moves.pass(party.id, 1, :first),
    ] {
      expect party.di.send(move) fails e and e.kind is :forbidden
      expect latecomer.send(move) fails e and e.kind is :forbidden
      expect stranger.send(move) fails e and e.kind is :not_found
      expect anonymous().send(move) fails e and e.kind is :signed_out
    }
  })
}

test "only the host rules, and only until the next deal" {
  play(() => {
    party = gathered()
    party.deal_piano()
    party.all_guess(:first, ["harp", "kite", "car"])
    party.all_guess(:second, ["piano", "paino", "organ"])
    party.bo.send(Server.puzzles.write(party.id, leaf))
    (count_it, deal) =
      (Server.moves.rule_on(party.id, 1, "paino", true), Server.dealing.deal(party.id, 2))
    expect party.ann.send(deal) fails e and e.message.contains("Finish this round")
    expect party.bo.send(count_it) fails e and e.kind is :forbidden
    expect party.di.send(count_it) fails e and e.kind is :forbidden

    party.ann.send(count_it)
    party.ann.send(deal)
    expect party.ann.send(Server.moves.rule_on(party.id, 1, "paino", false)) fails e
      and e.message.contains("That round is over")
    expect party.cy.send(Server.moves.guess(party.id, 1, :first, "piano")) fails e
      and e.message.contains("That round is over")
  })
}

test "a plural waits for the host's ruling, which decides who scores" {
  (does_count, points) = each((true, [0, 5, 2, 2]), (false, [5, 2, 2, 2]))
  play(() => {
    party = gathered()
    party.deal(party.ann, leaf)
    party.all_guess(:first, ["leaves", "tree", "book"])
    party.all_guess(:second, ["leaf", "leaf", "leaf"])
    outcome = party.round_for(party.ann).outcome else never
    expect outcome.spellings.filter(it => it.verdict == :owed).map(it => it.text) == ["leaves"]
    expect party.overview().players.all(it => it.points == 0)

    party.ann.send(Server.moves.rule_on(party.id, 1, "leaves", does_count))
    expect party.points() == points
  })
}

test "only the host skips or calls off, and a guess that beats the skip stands" {
  play(() => {
    party = gathered()
    party.deal_piano()
    party.all_guess(:first, ["harp", "kite", "car"])
    skip_bo = Server.moves.skip(party.id, 1, :second, party.id_of("Bo"))
    for move in [copy skip_bo, Server.moves.call_off(party.id, 1)] {
      expect party.di.send(move) fails e and e.message == "Only the host can do that."
    }

    party.all_guess(:second, ["piano", "piano"])
    expect party.ann.send(skip_bo) fails e and e.message.contains("already locked")
  })
}

test "a host who set the puzzle can't call it off on seeing that someone solved it early" {
  play(() => {
    party = gathered()
    Party { id, ann, .. } = copy party
    party.deal(ann, piano)
    party.all_guess(:first, ["piano", "", ""])
    expect ann.send(Server.moves.call_off(id, 1)) fails e and e.message.contains("round stands")

    // She can still finish the round if they all go quiet.
    for guesser in ann.send(Server.rounds.numbered(id, 1)).guessers {
      ann.send(Server.moves.skip(id, 1, :second, guesser.seen.id))
    }

    expect ann.send(Server.overview.of_game(id)).players.map(it => (it.name, it.points))
      == [("Bo", 3), ("Ann", 0), ("Cy", 0), ("Di", 0)]
  })
}

// Changes are made one at a time, so every game would wait while such a text was compared.
test "a huge spelling, guess or puzzle is refused before it gets to the store" {
  play(() => {
    party = gathered()
    party.deal_piano()
    party.all_guess(:first, ["harp", "kite", "car"])
    party.all_guess(:second, ["piano", "paino", "organ"])
    huge = "ΐ".repeat(40_000)
    for move in [
      Server.moves.rule_on(party.id, 1, huge, true),
      Server.moves.guess(party.id, 1, :second, huge),
      Server.puzzles.write(party.id, PuzzleText { ..piano, blue: huge }),
    ] {
      expect party.ann.post_call(move).status() == 413
    }
  })
}

test "a guess is locked once, even if the server crashes or its disk fails" {
  play(() => {
    party = gathered()
    party.deal_piano()
    (same_call, guess) = (
      party.bo.with_header("idempotency-key", "k1"),
      Server.moves.guess(party.id, 1, :first, "harp"),
    )
    _ = simulate(() => same_call.post_call(guess))
    same_call.send(guess)
    expect party.round_for(party.bo).guessers.map(it => it.seen.first.answer)
      == [none, some(said("harp")), none]
  })
}

test "a restart keeps the pairs, the guesses and the rulings that are owed" {
  play(() => {
    party = gathered()
    party.deal_piano()
    party.all_guess(:first, ["harp", "", "car"])
    party.all_guess(:second, ["piano", "paino", "organ"])
    before = party.round_for(party.bo)
    kill()
    start([])
    expect before.stage is :rulings and party.round_for(party.bo) == before
  })
}

// ## Secrets
// Each of these plays a scene twice with one thing changed, and then has the outsiders call every
// export. It fails if any reply differs.

test "nobody can tell what another's guess was until all are locked, even the host" {
  set_time_limit(5m)
  attempt = each(Attempt.all)
  two_worlds.run(play, worlds => {
    party = gathered()
    party.deal_piano()
    if attempt is :second { party.all_guess(:first, ["harp", "kite", "car"]) }
    _ = worlds.secretly_either(
      owner: party.bo,
      outsiders: [copy party.ann, copy party.di, signed_in("admin")],
      () => party.bo.post_call(Server.moves.guess(party.id, 1, attempt, "piano")),
      () => party.bo.post_call(Server.moves.guess(party.id, 1, attempt, "paino")),
    )

    expect party.ann.send(Server.moves.rule_on(party.id, 1, "paino", true)) fails _
    if attempt is :second {
      expect party.ann.send(Server.moves.call_off(party.id, 1)) fails _
    }
  })
}

test "a host who is guessing can't tell what the word is, or whether they've got it" {
  set_time_limit(5m)
  two_worlds.run(play, worlds => {
    party = gathered()
    _ = worlds.secretly_either(
      owner: party.di,
      outsiders: [copy party.ann, copy party.bo],
      () => party.di.post_call(Server.puzzles.write(party.id, piano)),
      () => party.di.post_call(Server.puzzles.write(party.id, PuzzleText {
        ..piano,
        word: "harpsichord",
      })),
    )

    party.ann.send(Server.dealing.deal(party.id, 1))
    party.all_guess(:first, ["piano", "paino", "car"])
    party.ann.send(Server.moves.guess(party.id, 1, :second, "piano"))
    party.bo.send(Server.moves.pass(party.id, 1, :second))
    party.ann.send(Server.puzzles.write(party.id, piano))
    expect party.ann.send(Server.puzzles.repeated_round(party.id)) is none
    for spelling in ["piano", "paino"] {
      expect party.ann.send(Server.moves.rule_on(party.id, 1, spelling, true)) fails _
    }

    expect party.ann.send(Server.moves.call_off(party.id, 1)) fails _
  })
}

test "neither a latecomer nor a host who is guessing can tell what the missing clue is" {
  set_time_limit(5m)

  // The test would give the new code to those who were removed, and red is in their own pairs.
  two_worlds.run(play, except: ["POST /_calls/players/join"], worlds => {
    party = gathered()
    (id, di) = (party.id, copy party.di)
    party.ann.send(Server.players.hand_over(id, party.id_of("Di")))
    ed = joined("Ed")
    _ = worlds.secretly_either(
      owner: di,
      outsiders: [copy party.ann, copy party.bo, copy party.cy, copy ed],
      () => di.post_call(Server.puzzles.write(id, piano)),
      () => di.post_call(Server.puzzles.write(id, PuzzleText { ..piano, red: "concerto" })),
    )

    // The deal is random, so Di then removes the two who may see red, and the third becomes host.
    di.send(Server.dealing.deal(id, 1))
    guessers = party.round_for(di).guessers
    at = guessers.find_where(it => it.seen.missing is :red) else never
    for i, other in guessers {
      if i != at { di.send(Server.players.remove(id, other.seen.id)) }
    }

    di.send(Server.players.hand_over(id, guessers[at].seen.id))
    _ = ed.send(Server.players.join(di.send(Server.overview.of_game(id)).code))
    host = party.player(guessers[at].name)
    host.send(Server.moves.guess(id, 1, :first, "keys"))
    expect party.round_for(host).clues.gold == "pedals"
    expect host.send(Server.moves.rule_on(id, 1, "keys", true)) fails _
  })
}

test "no reply to a guesser has their missing clue, even with their own guess locked" {
  play(() => {
    party = gathered()
    party.deal_piano()
    party.all_guess(:first, ["harp", "kite"])
    for guesser in party.guessers() {
      reply = guesser.post_call(Server.rounds.latest(party.id))
      expect ["keys", "pedals", "strings"].count(clue => reply.contains(clue)) == 2
    }
  })
}
