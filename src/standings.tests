import test_tabs { css }
import server/scenarios
import ./dealing
import ./main { play }
import ./moves
import ./party { Party, gathered }
import ./puzzle { PuzzleText }
import ./puzzles
import ./rounds { guesses, tab_of }

with scenarios, test_tabs

// Di wins round 1 for 5 points, and Ann and Cy get 2. In round 2, Di's first guess gives Bo's word
// away for 3, Ann gets it both times for 5, and Cy's near spelling is still waiting for a ruling.
pub fn two_rounds_in() -> Party {
  party = gathered()
  party.deal_piano()
  party.all_guess(:first, ["harp", "kite", "car"])
  party.all_guess(:second, ["piano", "organ", "piano"])

  shark = PuzzleText { word: "shark", red: "loan", gold: "tank", blue: "fin" }
  party.bo.send(Server.puzzles.write(party.id, shark))
  party.ann.send(Server.dealing.deal(party.id, 2))
  guessers = [copy party.ann, copy party.cy, copy party.di]
  for i, word in ["shark", "bank", "shark"] {
    guessers[i].send(Server.moves.guess(party.id, 2, :first, word))
  }

  for i, word in ["shark", "sharks", "fish"] {
    guessers[i].send(Server.moves.guess(party.id, 2, :second, word))
  }

  party
}

test "the scores add up over the rounds, leaving out one that's waiting for a ruling" {
  play(() => {
    party = two_rounds_in()
    tab = tab_of(party.bo, party)
    tab.click("Scores")
    expect tab.texts(css("tbody tr"))
      == ["Di 1 5 0 0 1", "Ann 2 2 0 1 0", "Cy 2 2 0 1 0", "Bo 4 0 0 0 0"]
    expect tab.texts(css(".past-rounds h3")) == ["Round 1, by Di"]

    party.ann.send(Server.moves.rule_on(party.id, 2, "sharks", true))
    rounds.settle()
    expect tab.texts(css("tbody tr"))
      == ["Di 1 8 1 0 1", "Ann 2 7 1 2 0", "Cy 3 4 0 2 0", "Bo 4 0 0 0 0"]
    expect tab.texts(css(".player-name")) == ["Di", "Ann", "Cy", "Bo (you)"]
    expect tab.texts(css(".player-points")) == ["8 points", "7 points", "4 points", "0 points"]
  })
}

test "past rounds are listed newest first, and each can be opened" {
  play(() => {
    party = two_rounds_in()
    party.ann.send(Server.moves.rule_on(party.id, 2, "sharks", false))
    tab = party.ann.open_tab("/games/{party.id}/scores")
    expect tab.texts(css(".past-rounds h3")) == ["Round 2, by Bo", "Round 1, by Di"]
    expect tab.texts(css(".past-rounds .center")) == ["shark", "piano"]
    expect tab.texts(css(".past-rounds p")) == ["Two were enough", "Only all three!"]
    tab.click("Round 1, by Di")
    expect guesses(tab)[1] == "Bo 1st kite 2nd organ"
      and not tab.is_visible("Should another spelling count?")
    tab.visit("/games/{party.id}/rounds/3")
    expect tab.is_visible("There's no such round.")
  })
}

test "before any round, everyone is level" {
  play(() => {
    party = gathered()
    tab = party.ann.open_tab("/games/{party.id}/scores")
    expect tab.texts(css("tbody tr")) == ["Ann", "Bo", "Cy", "Di"].map(name => "{name} 1 0 0 0 0")
    expect tab.is_visible("Each puzzle will be kept here once it has been played.")
  })
}
