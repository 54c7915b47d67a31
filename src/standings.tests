import test_tabs { css }
import server/scenarios
import ./main { play }
import ./moves
import ./party { gathered, two_rounds_in }
import ./screens { guesses, settle, tab_of }

with scenarios, test_tabs

test "the scores add up over the rounds, leaving out one that's waiting for a ruling" {
  play(() => {
    party = two_rounds_in()
    tab = tab_of(party.bo, party)
    tab.click("Scores")
    expect tab.texts(css("tbody tr"))
      == ["Di 1 5 0 0 1", "Ann 2 2 0 1 0", "Cy 2 2 0 1 0", "Bo 4 0 0 0 0"]
    expect tab.texts(css(".past-rounds h3")) == ["Round 1, by Di"]

    party.ann.send(Server.moves.rule_on(party.id, 2, "sharks", true))
    settle()
    expect tab.texts(css("tbody tr"))
      == ["Di 1 8 1 0 1", "Ann 2 7 1 2 0", "Cy 3 4 0 2 0", "Bo 4 0 0 0 0"]
    expect tab.texts(css(".player-name")) == ["Di", "Ann", "Cy", "Bo (you)"]
    expect tab.texts(css(".player-points")) == ["8 points", "7 points", "4 points", "0 points"]
  })
}

test "past rounds are listed newest first, and each can be opened" {
  play(() => {
    party = two_rounds_in()
    party.ann.send(Server.moves.rule_on(party.id, 2, "sharks", false))
    tab = party.ann.open_tab("/games/{party.id}/scores")
    expect tab.texts(css(".past-rounds h3")) == ["Round 2, by Bo", "Round 1, by Di"]
    expect tab.texts(css(".past-rounds .center")) == ["shark", "piano"]
    expect tab.texts(css(".past-rounds p")) == ["Two were enough", "Only all three!"]
    tab.click("Round 1, by Di")
    expect guesses(tab)[1] == "Bo 1st kite 2nd organ"
      and not tab.is_visible("Should another spelling count?")
    tab.visit("/games/{party.id}/rounds/3")
    expect tab.is_visible("There's no such round.")
  })
}

test "before any round, everyone is level" {
  play(() => {
    party = gathered()
    tab = party.ann.open_tab("/games/{party.id}/scores")
    expect tab.texts(css("tbody tr")) == ["Ann", "Bo", "Cy", "Di"].map(name => "{name} 1 0 0 0 0")
    expect tab.is_visible("Each puzzle will be kept here once it has been played.")
  })
}
