import tasks
import test_tabs { css, open_tab }
import server/scenarios { becomes_true }
import ./account { join_by_form, joined, signed_in }
import ./games
import ./main { play }
import ./moves
import ./overview
import ./party { gathered, seated, two_rounds_in }
import ./puzzles
import ./sample_puzzles { leaf, piano }
import ./screens { settle, tab_of }

with scenarios

test "a friend follows the host's link, makes an account and joins" with test_tabs {
  copy_button = each("Copy the link", "Copy an invitation")
  play(() => {
    host = joined("Ann").open_tab("/")
    host.type("Name of the game", "Friday night")
    host.click("Start a game")
    host.click(copy_button)
    code = host.texts(css(".invite-code"))[0]
    expect host.copied() is some(link) and link.ends_with("/join/{code}")

    friend = open_tab("/join/{code}", browser: "phone")
    expect friend.has_text(css(".alert"), "You've been invited to a game.")
    join_by_form(friend, "Bo")
    expect friend.is_visible("Ann invites you to") and friend.is_visible("1 player so far")
    friend.click("Join the game")
    expect friend.texts(css(".player-name")) == ["Ann", "Bo (you)"]
    expect becomes_true(2s, () => host.texts(css(".player-name")) == ["Ann (you)", "Bo"])
    expect host.is_visible("A round needs 4 players. Invite 2 more.")
  })
}

test "a code can be typed carelessly, and a wrong one is explained" with test_tabs {
  play(() => {
    party = gathered()
    tab = joined("Ed").open_tab("/")
    tab.type("Invitation code", "AAAA-AAAA")
    tab.click("Join a game")
    expect tab.has_text(css("form"), "No game is open with that code.")
    tab.type("Invitation code", party.overview().code.lower_ascii().replace("-", " "))
    tab.click("Join a game")
    expect tab.address() == "/games/{party.id}"
  })
}

test "joining twice takes one seat" {
  play(() => {
    party = gathered()
    expect party.bo.send(Server.players.join(party.overview().code)) == party.id
    expect party.overview().players.map(it => it.name) == ["Ann", "Bo", "Cy", "Di"]
  })
}

test "the link leads a player back to the game" with test_tabs {
  play(() => {
    party = gathered()
    tab = party.bo.open_tab("/join/{party.overview().code}")
    expect tab.is_visible("4 players so far") and not tab.is_visible("Join the game")
    tab.click("Back to the game")
    expect tab.address() == "/games/{party.id}"
    expect tab.texts(css(".player-name")) == ["Ann", "Bo (you)", "Cy", "Di"]
  })
}

test "three people race for the last seat, and one gets it" {
  play(() => {
    party = gathered()
    for number in 5..=11 { _ = seated("player{number}", party.ann, party.id) }
    (code, rivals) = (party.overview().code, ["Ed", "Flo", "Gus"].map(name => joined(name)))
    replies = tasks.map_index(3, i => rivals[i].post_call(Server.players.join(code)))
    expect replies.count(reply => reply.status() == 200) == 1
    expect replies.count(reply => reply.contains("This game is full.")) == 2
    expect party.overview().players.size == 12
  })
}

test "neither a stranger nor the site's admin can open a game" {
  play(() => {
    party = gathered()
    for outsider in [joined("Mal"), signed_in("admin")] {
      expect outsider.send(Server.overview.of_game(party.id)) fails e and e.kind is :not_found
    }
  })
}

test "a player who leaves loses their puzzle, and gets their points back if they return"
    with test_tabs {
  play(() => {
    party = two_rounds_in()
    party.di.send(Server.puzzles.write(party.id, leaf))
    tab = tab_of(party.di, party)
    tab.click("Leave the game")
    tab.click("Leave")
    expect tab.address() == "/" and tab.has_text(css(".empty"), "No games yet.")
    expect party.overview().players.map(it => it.name) == ["Ann", "Cy", "Bo"]

    _ = party.di.send(Server.players.join(party.overview().code))
    leader = copy party.overview().players[0]
    expect leader.name == "Di" and leader.points == 5 and not leader.has_puzzle
  })
}

test "someone who is removed is shut out at once, and their code no longer works" with test_tabs {
  play(() => {
    party = gathered()
    party.deal_piano()
    (old_code, host, cy) =
      (party.overview().code, tab_of(party.ann, party), tab_of(party.cy, party))
    expect not cy.is_visible("Options for Bo")
    host.click("Options for Cy")
    host.click("Remove Cy")
    host.click("Remove")
    settle()
    expect cy.is_visible("There's no such game, or you aren't one of its players.")
    expect party.cy.send(Server.players.join(old_code)) fails e and e.kind is :not_found
    expect party.cy.send(Server.moves.pass(party.id, 1, :first)) fails e and e.kind is :not_found
  })
}

test "someone who is removed loses their puzzle, even if they're let back in" {
  play(() => {
    party = gathered()
    party.cy.send(Server.puzzles.write(party.id, piano))
    party.ann.send(Server.players.remove(party.id, party.id_of("Cy")))
    _ = party.cy.send(Server.players.join(party.overview().code))
    expect party.cy.send(Server.puzzles.mine(party.id)) is none
  })
}

test "the host hands over, and only then can leave" with test_tabs {
  play(() => {
    party = gathered()
    expect party.ann.send(Server.players.leave(party.id)) fails e
      and e.message.contains("Make someone else the host")
    tab = tab_of(party.ann, party)
    tab.click("Options for Bo")
    tab.click("Make Bo the host")
    tab.click("Hand over")
    expect party.overview().host == "Bo" and tab.is_visible("Leave the game")
    expect party.ann.send(Server.games.end(party.id)) fails e and e.kind is :forbidden
  })
}

test "only the host removes or hands over, and only among the players" {
  play(() => {
    party = gathered()
    cy_id = party.id_of("Cy")
    moves = [Server.players.remove(party.id, cy_id), Server.players.hand_over(party.id, cy_id)]
    for move in moves { expect party.bo.send(move) fails e and e.kind is :forbidden }
    party.cy.send(Server.players.leave(party.id))
    for move in moves {
      expect party.ann.send(move) fails e and e.message.contains("aren't in this game")
    }
  })
}

test "the host changes the code during a round, which shuts out someone who has left"
    with test_tabs {
  play(() => {
    party = gathered()
    eve = seated("Eve", party.ann, party.id)
    eve.send(Server.players.leave(party.id))
    party.deal_piano()
    party.all_guess(:first, ["harp", "kite"])
    (before, round) = (party.overview(), party.round_for(party.bo))
    (host, bo) = (tab_of(party.ann, party), tab_of(party.bo, party))
    expect not bo.is_visible("Change the code")
    expect party.bo.send(Server.players.change_code(party.id)) fails e and e.kind is :forbidden
    expect eve.send(Server.players.change_code(party.id)) fails e and e.kind is :not_found
    host.click("Change the code")
    host.click("Cancel")
    expect party.overview() == before

    host.click("Change the code")
    host.click("Change it")
    settle()
    code = copy bo.texts(css(".invite-code"))[0]
    expect code != before.code and party.overview() == overview.Overview { ..before, code }
    unknown = "No game is open with that code. Ask your host for the latest one."
    for refused in [copy before.code, "AAAA-AAAA"] {
      expect eve.open_tab("/join/{refused}").is_visible(unknown)
      expect eve.send(Server.players.join(refused)) fails e and e.message == unknown
    }

    expect joined("Flo").send(Server.players.join(code)) == party.id
    expect party.round_for(party.bo) == round
    party.cy.send(Server.moves.pass(party.id, 1, :first))
    expect party.round_for(party.bo).stage is :second_guesses
  })
}

test "someone who joins just as the code changes is either let in or refused, and the change stands" {
  play(() => {
    party = gathered()
    (code, eve) = (party.overview().code, joined("Eve"))
    (joining, _) = simulate(
      only: [],
      () => tasks.all(
        () => eve.post_call(Server.players.join(code)),
        () => party.ann.post_call(Server.players.change_code(party.id)),
      ),
    )

    expect (joining.status(), party.overview().players.size) is (200, 5) | (404, 4)
    expect party.overview().code != code
  })
}
