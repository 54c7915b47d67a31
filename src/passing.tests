// "Pass", which can't be undone.
import test_tabs
import server/scenarios { TestClient }
import ./main { play }
import ./moves
import ./party { Party, gathered }
import ./round { Answer }
import ./rounds { settle, tab_of }

with scenarios, test_tabs

// The first and second answers that this player has locked, in the latest round.
fn answers_of(party: Party, player: TestClient) -> (Answer?, Answer?) {
  mine = party.round_for(player).guessers.first_where(it => it.is_me)?.seen else never
  (copy mine.first.answer, copy mine.second.answer)
}

// Di sets "piano", and only Bo's first guess is awaited.
fn waiting_for_bo() -> Party {
  party = gathered()
  party.deal_piano()
  party.ann.send(Server.moves.guess(party.id, 1, :first, "kite"))
  party.cy.send(Server.moves.guess(party.id, 1, :first, "car"))
  party
}

test "pressing Pass again as the third clue appears doesn't lock the second guess" {
  play(() => {
    party = waiting_for_bo()
    tab = tab_of(party.bo, party)
    for _ in 1..=2 {
      tab.click("Pass")
      settle()
    }

    expect answers_of(party, party.bo).1 is none
  })
}
