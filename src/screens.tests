// Helpers that open a game's page, use it and read what it shows. This file has no tests.
import test_tabs { BrowserTab, css }
import server/scenarios { TestClient, wait }
import ./party { Party }
import ./round { Attempt }

pub fn tab_of(player: TestClient, party: Party) -> BrowserTab {
  player.open_tab("/games/{party.id}")
}

// Waits for other people's moves to show, and then for the page to take clicks again.
pub fn settle() { wait(2s) }

pub fn lock_in(tab: BrowserTab, attempt: Attempt, word: Str) {
  tab.type("Your {attempt.name} guess", word)
  tab.click("Lock it in")
  settle()
}

// What's in the red, gold and blue rings, and then in the middle.
pub fn rings(tab: BrowserTab) -> List<Text> { tab.texts(css(".round .ring-label")) }

// Each guesser's name and guesses, by name, since the pairs are dealt at random.
pub fn guesses(tab: BrowserTab) -> List<Text> { tab.texts(css(".guesser")).sorted() }

pub fn countdowns(tab: BrowserTab) -> List<Text> { tab.texts(css("[role=timer]")) }

pub const sitting_out_notice = "You're sitting out, so new rounds are dealt without you."
