// "Pass", which can't be undone.
import test_tabs { BrowserTab, css }
import server/scenarios { TestClient, wait }
import ./main { play }
import ./moves
import ./party { Party, gathered }
import ./round { Answer, Attempt }
import ./sample_puzzles { leaf }
import ./screens { settle, tab_of }

with scenarios, test_tabs

// The first and second answers that this player has locked, in the latest round.
fn answers_of(party: Party, player: TestClient) -> (Answer?, Answer?) {
  mine = party.round_for(player).guessers.first_where(it => it.is_me)?.seen else never
  (copy mine.first.answer, copy mine.second.answer)
}

fn is_asked_about(tab: BrowserTab, attempt: Attempt) -> Bool {
  tab.is_visible("Pass on your {attempt.name} guess?")
}

// Di sets "piano", and only Bo's first guess is awaited.
fn waiting_for_bo() -> Party {
  party = gathered()
  party.deal_piano()
  party.ann.send(Server.moves.guess(party.id, 1, :first, "kite"))
  party.cy.send(Server.moves.guess(party.id, 1, :first, "car"))
  party
}

test "pressing Pass again as the third clue appears doesn't lock the second guess" {
  play(() => {
    party = waiting_for_bo()
    tab = tab_of(party.bo, party)
    tab.type("Your first guess", "harp")
    tab.click("Pass")
    expect is_asked_about(tab, :first)
    tab.click("Cancel")
    expect answers_of(party, party.bo) == (none, none) and tab.value("Your first guess") == "harp"

    for label in ["Pass", "Yes, pass", "Pass"] { tab.click(label) }
    expect answers_of(party, party.bo) == (some(:passed), none) and is_asked_about(tab, :second)
    tab.click("Cancel")
    expect tab.value("Your second guess") == "" and not tab.has_text(css("body"), "harp")

    tab.type("Your second guess", "piano")
    tab.click("Lock it in")
    party.pass_to_the_end()
    expect party.points() == [0, 2, 0, 0]
  })
}

test "a press that's repeated on either guess's form only ever locks the first" {
  (way, pause) = (each("pass", "button", "enter"), each(0s, 600ms, 2s))
  play(() => {
    party = waiting_for_bo()
    tab = tab_of(party.bo, party)
    tab.type("Your first guess", "harp")
    match way {
      "pass" => for label in ["Pass", "Yes, pass"] { tab.click(label) }
      "button" => tab.click("Lock it in")
      else => tab.press("enter")
    }

    for _ in 1..=2 {
      wait(pause)
      if way == "button" { tab.click("Lock it in") } else { tab.press("enter") }
    }

    settle()
    first: Answer = if way == "pass" { :passed } else { :word("harp") }
    expect answers_of(party, party.bo) == (some(first), none)
  })
}

const withdrawn = "This page changed before you could answer “Pass on your first guess?”"

test "the question goes if that guess is skipped meanwhile, and the second is still awaited" {
  play(() => {
    var party = gathered()
    _ = party.seat("Ed")
    party.deal_piano()

    // The pairs are dealt at random, and only someone who shares theirs can be skipped.
    guessers = party.guessers()
    at = ["Ann", "Bo", "Cy", "Ed"].find_last_where(name => {
      party.round_for(party.ann).guessers.any(it => it.name == name and it.may_be_skipped)
    }) else never

    for i, other in guessers {
      if i != at { other.send(Server.moves.guess(party.id, 1, :first, "harp")) }
    }

    tab = tab_of(guessers[at], party)
    tab.click("Pass")
    skipped_id = party.id_of(["Ann", "Bo", "Cy", "Ed"][at])
    party.ann.send(Server.moves.skip(party.id, 1, :first, skipped_id))
    settle()
    expect tab.is_visible(withdrawn) and not tab.is_visible("Yes, pass")
    expect answers_of(party, guessers[at]) == (some(:skipped), none)
    expect tab.is_visible("Your second guess")
  })
}

test "the question goes if its round is called off, and nothing is locked in the next" {
  play(() => {
    party = waiting_for_bo()
    tab = tab_of(party.bo, party)
    tab.click("Pass")
    party.ann.send(Server.moves.call_off(party.id, 1))
    party.deal(party.cy, leaf)
    settle()
    expect tab.is_visible(withdrawn) and not tab.is_visible("Yes, pass")
    expect answers_of(party, party.bo) == (none, none) and tab.is_visible("Your first guess")
  })
}
