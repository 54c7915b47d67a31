import tasks
import test_tabs { css }
import server/scenarios { kill, start, wait }
import ../share/guess_time { GuessTime }
import ./dealing
import ./games
import ./main { play }
import ./moves
import ./party { Party, gathered }
import ./players
import ./puzzles
import ./round
import ./sample_puzzles { leaf }
import ./screens { countdowns, settle, tab_of }

with scenarios, test_tabs

const nobody_asked = "Nobody is waiting for the host now. Ask if they're there first."
const too_soon = "The host still has time to answer."

test "a player takes over from a host who doesn't answer, and makes the ruling that's owed" {
  play(() => {
    party = gathered()
    Party { id, ann, bo, cy, .. } = copy party
    ann.send(Server.games.set_clock(id, :two_minutes))
    party.deal_piano()
    ann.send(Server.puzzles.write(id, leaf))
    party.all_guess(:first, ["harp", "kite", "car"])
    party.all_guess(:second, ["piano", "pianno", "organ"])
    wait(48h)
    take_over = Server.hosting.take_over(id)
    expect bo.send(Server.moves.move_on(id, 1, each(round.Attempt.all))) fails e
      and e.kind is :invalid
    expect bo.send(take_over) fails e and e.message == nobody_asked

    tab_of(bo, party).click("Is the host there?")
    tab = tab_of(cy, party)
    wait(3m)
    cy.send(Server.hosting.ask(id))
    wait(1m)
    expect countdowns(tab) == ["1:00 left"] and not tab.is_visible("Take over")
    expect cy.send(take_over) fails e and e.message == too_soon
    wait(1m)
    tab.click("Take over")
    expect bo.send(take_over) fails e and e.message == nobody_asked
    expect party.overview().host == "Cy" and tab.count(css(".game-notice")) == 0

    settle()
    tab.click("Counts")
    expect party.points() == [2, 2, 0, 5] and party.sitting_out() == ["Ann"]
    expect ann.send(Server.puzzles.mine(id)) == leaf
    for move in [Server.dealing.deal(id, 2), Server.hosting.answer(id)] {
      expect ann.send(move) fails e and e.message == "Only the host can do that."
    }
  })
}

test "only the host answers, even after the wait, and a new question has a new wait" {
  play(() => {
    party = gathered()
    Party { id, ann, bo, cy, .. } = copy party
    take_over = Server.hosting.take_over(id)
    bo.send(Server.hosting.ask(id))
    expect cy.send(Server.hosting.answer(id)) fails e and e.kind is :forbidden
    wait(23h)
    expect bo.send(take_over) fails e and e.message == too_soon
    wait(2h)
    host = tab_of(ann, party)
    expect countdowns(host) == ["Time is up"] and not host.is_visible("Take over")
    host.click("I'm here")
    host.close()
    expect bo.send(take_over) fails e and e.message == nobody_asked

    bo.send(Server.hosting.ask(id))
    ann.send(Server.games.set_clock(id, :one_minute))
    wait(24h - 1s)
    expect bo.send(take_over) fails e and e.message == too_soon
    wait(1s)
    bo.send(take_over)
  })
}

test "everyone sees the question on each screen, and the host in their list of games too" {
  (guess_time, left) = each(
    (GuessTime.no_clock, "23:59:50 left"),
    (:one_minute, "4:50 left"),
    (:five_minutes, "4:50 left"),
    (:one_hour, "59:50 left"),
    (:one_day, "23:59:50 left"),
  )

  play(() => {
    party = gathered()
    party.deal_piano()
    party.ann.send(Server.games.set_clock(party.id, guess_time))
    (host, cy) = (party.ann.open_tab("/"), tab_of(party.cy, party))
    party.bo.send(Server.hosting.ask(party.id))
    wait(10s)
    expect host.texts(css(".tiles .badge")) == ["Is the host there? {left}", "Your guess is needed"]
    expect cy.texts(css(".game-notice"))
      == ["Is the host there? Unless Ann answers in time, any other player can take over. {left}"]

    for screen in ["", "/puzzle", "/scores", "/rounds/1"] {
      host.visit("/games/{party.id}{screen}")
      expect host.is_visible("I'm here") and host.title() == "Is the host there? · Friday night"
      expect countdowns(host).size == 1
    }
  })
}

test "handing over or ending the game ends the question" {
  play(() => {
    party = gathered()
    party.bo.send(Server.hosting.ask(party.id))
    wait(25h)
    party.ann.send(Server.players.hand_over(party.id, party.id_of("Di")))
    expect party.bo.send(Server.hosting.take_over(party.id)) fails e and e.message == nobody_asked
    expect party.sitting_out().is_empty()

    party.bo.send(Server.hosting.ask(party.id))
    party.di.send(Server.games.end(party.id))
    expect tab_of(party.bo, party).count(css(".game-notice")) == 0
  })
}

test "the question outlasts whoever asked and a restart, and is only for the other players" {
  play(() => {
    party = gathered()
    party.bo.send(Server.hosting.ask(party.id))
    party.bo.send(Server.players.leave(party.id))
    party.cy.send(Server.players.sit_out(party.id, party.id_of("Cy")))
    kill()
    wait(24h)
    start([])
    for move in [Server.hosting.ask(party.id), Server.hosting.take_over(party.id)] {
      expect party.ann.send(move) fails e and e.kind is :forbidden
      expect party.bo.send(move) fails e and e.kind is :not_found
    }

    party.cy.send(Server.hosting.take_over(party.id))
    expect party.overview().host == "Cy" and party.sitting_out() == ["Ann", "Cy"]
  })
}

test "of two takeovers and the host's answer at once, just one is taken" {
  play(() => {
    party = gathered()
    party.bo.send(Server.hosting.ask(party.id))
    wait(24h)
    rivals = [copy party.ann, copy party.bo, copy party.cy]
    replies = tasks.map_index(
      3,
      i => rivals[i].post_call(
        if i == 0 { Server.hosting.answer(party.id) } else { Server.hosting.take_over(party.id) }
      ),
    )

    winners = [0, 1, 2].filter(i => replies[i].status() == 200)
    expect winners.map(i => ["Ann", "Bo", "Cy"][i]) == [party.overview().host]
  })
}
