import tasks
import test_tabs { css, open_tab }
import server/scenarios { kill, wait }
import ./account { join_by_form, joined }
import ./dealing
import ./hosting
import ./main { play }
import ./moves
import ./overview
import ./party { gathered, id_in_game, seated, two_rounds_in }
import ./players
import ./puzzles
import ./sample_puzzles { piano }
import ./screens { tab_of }

test "a newcomer starts games, and sees only their own, newest first" with scenarios, test_tabs {
  play(() => {
    _ = joined("bo").send(Server.games.start("Bo's game"))
    tab = open_tab("/")
    join_by_form(tab, "ann")
    expect tab.has_text(css(".empty"), "No games yet.")
    for title in ["Friday", "Sunday"] {
      tab.type("Name of the game", title)
      tab.click("Start a game")
      tab.click("Only All Three")
    }

    expect tab.texts(css(".tiles li")) == ["Sunday ann Getting ready", "Friday ann Getting ready"]
  })
}

test "a game's name has up to 40 characters, and isn't blank" with scenarios, test_tabs {
  play(() => {
    ann = gathered().ann
    tab = ann.open_tab("/")
    refusal = "Enter a name of up to 40 characters."
    for refused in ["a".repeat(41), "   "] {
      tab.type("Name of the game", refused)
      expect not tab.is_visible(refusal)
      tab.click("Start a game")
      expect tab.is_visible(refusal)
    }

    longest = "\u{e9}".repeat(40)
    tab.type("Name of the game", longest)
    tab.click("Start a game")
    expect ann.send(Server.games.mine()).map(it => it.title) == [longest, "Friday night"]
  })
}

test "the host ends a game between rounds, and its result is then final" with scenarios, test_tabs {
  play(() => {
    party = two_rounds_in()
    (id, ann, code) = (party.id, copy party.ann, party.overview().code)
    expect ann.send(Server.games.end(id)) fails e and e.message.contains("Finish this round")
    ann.send(Server.moves.rule_on(id, 2, "sharks", false))
    tab = tab_of(ann, party)
    tab.click("End the game")
    tab.click("End it")
    expect tab.is_visible("Di wins with 8 points") and not tab.is_visible("Counts")
    expect not tab.is_visible("Change the code")

    for move in [
      Server.moves.rule_on(id, 2, "sharks", true),
      Server.puzzles.write(id, piano),
      Server.dealing.deal(id, 3),
      Server.players.leave(id),
      Server.players.change_code(id),
      Server.players.sit_out(id, party.id_of("Bo")),
      Server.players.come_back(id),
      Server.games.set_clock(id, :one_hour),
      Server.moves.move_on(id, 2, :second),
      Server.hosting.ask(id),
      Server.hosting.answer(id),
      Server.hosting.take_over(id),
    ] {
      expect ann.send(move) fails e and e.message == "This game has ended."
    }

    expect joined("Ed").send(Server.players.join(code)) fails e and e.kind is :not_found
  })
}

test "players with equal points share the win, unless nobody scored" with scenarios, test_tabs {
  (guess, ending) = each(("piano", "Ann and Cy tie with 3 points"), ("harp", "Nobody scored"))
  play(() => {
    party = gathered()
    party.deal_piano()
    party.all_guess(:first, [guess, "", guess])
    party.all_guess(:second, ["", "", ""])
    party.ann.send(Server.games.end(party.id))
    expect tab_of(party.bo, party).is_visible(ending)
  })
}

test "a leader who is out when the game ends has no place, and can't open it"
    with scenarios, test_tabs {
  play(() => {
    party = gathered()
    party.deal_piano()
    party.all_guess(:first, ["harp", "kite", "car"])
    party.all_guess(:second, ["piano", "piano", "organ"])
    expect party.points() == [2, 2, 0, 5]
    party.di.send(Server.players.leave(party.id))
    party.ann.send(Server.games.end(party.id))

    tab = tab_of(party.bo, party)
    expect tab.is_visible("Ann and Bo tie with 2 points")
    tab.click("See all the scores and puzzles")
    expect tab.texts(css("tbody tr")) == ["Ann 1 2 0 1 0", "Bo 1 2 0 1 0", "Cy 3 0 0 0 0"]
    expect tab.texts(css(".past-rounds h3")) == ["Round 1, by Di"]
    expect tab_of(party.di, party)
      .is_visible("There's no such game, or you aren't one of its players.")
  })
}

test "the list says which games are waiting for you, and puts ended ones last"
    with scenarios, test_tabs {
  play(() => {
    party = two_rounds_in()
    party.ann.send(Server.games.end(party.ann.send(Server.games.start("False start"))))
    expect party.ann.open_tab("/").texts(css(".tiles li"))
      == ["Friday night Ann, Bo, Cy, Di Your ruling is needed", "False start Ann Ended"]
    expect party.bo.open_tab("/").texts(css(".tiles .badge")) == ["Round 2"]
  })
}

const too_many = "You can start at most 50 games in any 24 hours. Try again later."

test "an account starts at most 50 games in any 24 hours, whatever becomes of them"
    with scenarios, test_tabs {
  set_time_limit(2m)
  play(() => {
    (ann, another) = (joined("Ann"), Server.games.start("Another"))
    first = ann.send(another)
    bo = seated("Bo", ann, first)
    ann.send(Server.players.hand_over(first, id_in_game("Bo", bo, first)))
    ann.send(Server.players.leave(first))
    wait(1h)
    for _ in 2..=50 { ann.send(Server.games.end(ann.send(another))) }
    expect ann.send(another) fails e and e.message == too_many

    kill()
    scenarios.start([])
    tab = ann.open_tab("/")
    tab.type("Name of the game", "One more")
    tab.click("Start a game")
    expect tab.is_visible(too_many)
    tab.close()
    bos = bo.send(another)
    expect ann.send(Server.players.join(bo.send(Server.overview.of_game(bos)).code)) == bos

    // Only the first game's place comes free, since the rest are an hour younger.
    wait(22h + 59m)
    expect ann.send(another) fails e and e.message == too_many
    wait(2m)
    _ = ann.send(another)
    expect ann.send(another) fails e and e.message == too_many
  })
}

test "of three starts at once, one gets the day's last place" with scenarios {
  play(() => {
    (ann, another) = (joined("Ann"), Server.games.start("Another"))
    for _ in 1..=49 { _ = ann.send(another) }
    replies = tasks.map_index(3, _ => ann.post_call(another))
    expect replies.count(reply => reply.contains(too_many)) == 2
    expect ann.send(Server.games.mine()).size == 50
  })
}
