// What a player has typed on "My puzzle", and not saved.
import test_tabs { BrowserTab, css }
import server/scenarios
import ./account { sign_in_by_form }
import ./games
import ./main { play }
import ./party { Party, gathered }
import ./puzzle { PuzzleText }
import ./puzzles
import ./rounds { settle }

with scenarios, test_tabs

const blank = PuzzleText { word: "", red: "", gold: "", blue: "" }
const bank = PuzzleText { word: "bank", red: "river", gold: "piggy", blue: "vault" }

fn form_in(tab: BrowserTab) -> PuzzleText {
  PuzzleText {
    word: tab.value("Secret word"),
    red: tab.value("Red clue"),
    gold: tab.value("Gold clue"),
    blue: tab.value("Blue clue"),
  }
}

fn tells_of_lost_text(tab: BrowserTab) -> Bool { tab.has_text(css("body"), "You had typed") }

// Returns Bo's tab, and what's in its form.
fn half_written(party: Party) -> (BrowserTab, PuzzleText) {
  tab = party.bo.open_tab("/games/{party.id}/puzzle")
  tab.click("Give me a word")
  tab.type("Red clue", "loan")
  tab.type("Blue clue", "fin")
  word = tab.value("Secret word")
  expect word != ""
  (tab, PuzzleText { word, red: "loan", gold: "", blue: "fin" })
}

test "a puzzle with the button's word is still there after a guess, and after a reload" {
  by_back = each(false, true)
  play(() => {
    party = gathered()
    (tab, typed) = half_written(party)
    party.deal_piano()
    settle()
    tab.click("Go to the round")
    tab.type("Your first guess", "harp")
    tab.click("Lock it in")
    if by_back { tab.back() } else { tab.click("My puzzle") }
    expect form_in(tab) == typed and not tells_of_lost_text(tab)

    tab.click("Copy the link")
    tab.reload()
    expect form_in(tab) == typed and not tells_of_lost_text(tab)

    tab.visit("/games/{party.bo.send(Server.games.start("Sunday"))}/puzzle")
    expect form_in(tab) == blank
  })
}

test "whoever signs in next on that tab sees none of it" {
  play(() => {
    party = gathered()
    (tab, typed) = half_written(party)
    tab.click("Sign out")
    sign_in_by_form(tab, "Cy", "a-password")
    tab.visit("/games/{party.id}/puzzle")
    expect form_in(tab) == blank
    expect not [copy typed.word, "loan", "fin"].any(it => tab.screen().contains(it))
  })
}

test "unsaved changes are kept until the puzzle is taken back" {
  play(() => {
    Party { id, bo, .. } = gathered()
    bo.send(Server.puzzles.write(id, bank))
    tab = bo.open_tab("/games/{id}/puzzle")
    tab.type("Red clue", "money")
    tab.click("Play")
    tab.click("My puzzle")
    expect form_in(tab) == PuzzleText { ..bank, red: "money" }
    expect bo.send(Server.puzzles.mine(id)) == bank

    tab.click("Take it back")
    tab.click("Erase it")
    expect form_in(tab) == blank and not tells_of_lost_text(tab)
    tab.reload()
    expect form_in(tab) == blank and not tells_of_lost_text(tab)
  })
}
