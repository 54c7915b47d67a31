// Rounds, played through the page.
import test_tabs { BrowserTab, css }
import server/scenarios { TestClient, becomes_true, wait }
import ../share/ring { Ring }
import ./main { play }
import ./moves
import ./party { Party, gathered, seated }
import ./players
import ./puzzles
import ./sample_puzzles { piano }
import ./screens { guesses, lock_in, rings, settle, tab_of }

with scenarios, test_tabs

test "the host can deal once a puzzle is ready, and nobody else can" {
  play(() => {
    party = gathered()
    (host, bo) = (tab_of(party.ann, party), tab_of(party.bo, party))
    expect host.is_visible("Waiting for someone to write a puzzle.")
      and not host.is_visible("Deal round 1")
    party.di.send(Server.puzzles.write(party.id, piano))
    settle()
    expect bo.is_visible("Di's puzzle is up. Waiting for Ann to deal.")
      and not bo.is_visible("Deal round 1")
    host.click("Deal round 1")
    settle()
    expect bo.is_visible("Round 1 · Di's puzzle") and not host.is_visible("Deal round 2")
  })
}

test "each guesser's rings show the pair that they're listed under" {
  play(() => {
    party = gathered()
    party.deal_piano()
    tabs = party.guessers().map(guesser => tab_of(guesser, party))
    expect tabs.map(tab => rings(tab).join(" ")).sorted()
      == ["? pedals strings", "keys ? strings", "keys pedals ?"]
    for tab in tabs {
      missing = Ring.all[rings(tab).find("?") else never]
      expect tab.has_text(css(".without-{missing.name}"), "(you)")
      expect tab.count(css(".round .band.absent.{missing.name}")) == 1
        and tab.count(css(".round .band.absent")) == 1
    }

    setter = tab_of(party.di, party)
    expect rings(setter) == ["keys", "pedals", "strings", "piano"]
    expect setter.is_visible("Keep a straight face") and not setter.is_visible("Lock it in")
    latecomer = tab_of(seated("Ed", party.ann, party.id), party)
    expect rings(latecomer) == ["?", "?", "?"]
      and latecomer.is_visible("You're in from the next round")
  })
}

test "guesses stay face down until the last is locked, and then the third clue shows" {
  play(() => {
    party = gathered()
    party.deal_piano()
    (ann, bo, cy) = (tab_of(party.ann, party), tab_of(party.bo, party), tab_of(party.cy, party))
    lock_in(ann, :first, "harp")
    expect ann.is_visible("Waiting for Bo, Cy")
    bo.click("Pass")
    bo.click("Yes, pass")
    settle()
    expect guesses(ann) == ["Ann (you) 1st harp", "Bo 1st Locked", "Cy 1st No guess yet"]

    lock_in(cy, :first, "sports car")
    expect cy.is_visible("Use one word, of up to 20 letters.")
    lock_in(cy, :first, "car")
    expect rings(ann) == ["keys", "pedals", "strings"] and cy.value("Your second guess") == ""
    expect ann.texts(css("[aria-current=step]")) == ["All three"]
    lock_in(bo, :second, "piano")
    expect guesses(ann) == [
      "Ann (you) 1st harp 2nd No guess yet",
      "Bo 1st Passed 2nd Locked",
      "Cy 1st car 2nd No guess yet",
    ]
  })
}

test "the last first guess is locked once, whatever the network does" {
  play(() => {
    party = gathered()
    party.deal_piano()
    party.all_guess(:first, ["harp", "kite"])
    tab = tab_of(party.cy, party)
    tab.set_network(each(:lost_request(1), :lost_reply(1), :repeat(5s)))
    lock_in(tab, :first, "car")
    wait(45s)
    expect guesses(tab)[2] == "Cy (you) 1st car 2nd No guess yet"
      and tab.value("Your second guess") == ""
  })
}

test "a first guess from a screen that's behind isn't taken for the second" {
  play(() => {
    party = gathered()
    party.deal_piano()
    tab = tab_of(party.cy, party)
    tab.set_network(:late_request(5s))
    tab.type("Your first guess", "bike")
    tab.click("Lock it in")
    party.all_guess(:first, ["harp", "kite", "car"])
    expect becomes_true(20s, () => tab.has_text(css("body"), "That guess is already locked"))
    wait(20s)  // The page sent it more than once, and every copy has to arrive.
    expect party.round_for(party.cy).guessers[2].seen.second.answer is none
  })
}

test "the host skips a guesser who has gone quiet" {
  play(() => {
    party = gathered()
    party.deal_piano()
    party.all_guess(:first, ["harp", "kite", "car"])
    party.all_guess(:second, ["piano", "piano"])
    expect not tab_of(party.bo, party).is_visible("Someone gone quiet?")
    host = tab_of(party.ann, party)
    host.click("Someone gone quiet?")
    expect host.texts(css("[role=menuitem]")) == ["Skip Cy"]
    host.click("Skip Cy")
    host.click("Skip")
    expect guesses(host)[2] == "Cy 1st car 2nd Skipped" and host.is_visible("5 points for Di")
  })
}

test "a host who has the only second guess left isn't offered an empty menu" {
  play(() => {
    party = gathered()
    party.deal_piano()
    party.all_guess(:first, ["harp", "kite", "car"])
    for guesser in party.guessers()[1..] { guesser.send(Server.moves.pass(party.id, 1, :second)) }
    host = tab_of(party.ann, party)
    expect host.is_visible("Pass") and not host.is_visible("Someone gone quiet?")
  })
}

test "when a pair would go untried, the host can only call the round off" {
  play(() => {
    party = gathered()
    party.deal_piano()
    (host, cy) = (tab_of(party.ann, party), tab_of(party.cy, party))
    host.click("Someone gone quiet?")
    expect host.texts(css("[role=menuitem]")) == ["Call off the round"]
    host.click("Call off the round")
    expect host.texts(css("dialog"))
      == ["Call off round 1? Nobody scores, and the puzzle is spent. Cancel Call it off"]
    host.click("Call it off")
    settle()
    expect cy.is_visible("Called off") and cy.is_visible("Next: round 2")
    expect rings(cy).count(label => label == "?") == 1 and not cy.is_visible("Lock it in")
  })
}

test "a second pick from the menu isn't asked about while the first is on its way" {
  play(() => {
    party = gathered()
    party.deal_piano()
    host = tab_of(party.ann, party)
    host.set_network(:late_request(5s))
    for label in ["Someone gone quiet?", "Call off the round", "Call it off"] { host.click(label) }
    for label in ["Someone gone quiet?", "Call off the round"] { host.click(label) }
    expect host.count(css("dialog")) == 0
    wait(1m)
    expect host.is_visible("Called off")
  })
}

// ## Results

fn after_guesses(first: [Str], second: [Str]) -> Party {
  party = gathered()
  party.deal_piano()
  party.all_guess(:first, first)
  party.all_guess(:second, second)
  party
}

fn verdict(tab: BrowserTab) -> List<Text> { tab.texts(css(".verdict > *")) }

test "the setter scores when only the trio works" {
  play(() => {
    party = after_guesses(["harp", "kite", "car"], ["Piano", "organ", "piano"])
    tab = tab_of(party.bo, party)
    expect rings(tab) == ["keys", "pedals", "strings", "piano"]
    expect verdict(tab) == [
      "Only all three!",
      "Every pair led people astray, and 2 of 3 got it from all three clues.",
      "5 points for Di",
    ]
    expect guesses(tab)
      == ["Ann +2 1st harp 2nd Piano", "Bo (you) 1st kite 2nd organ", "Cy +2 1st car 2nd piano"]
    expect tab.texts(css(".guess:has([aria-label=Right])")).sorted() == ["2nd Piano", "2nd piano"]
    expect tab.count(css("[aria-label=Wrong]")) == 4
  })
}

test "the setter is told why they didn't score" {
  (first, second, why) = each(
    (
      ["piano", "kite", "car"],
      ["piano", "piano", "piano"],
      "1 of 3 got it from just a pair of clues.",
    ),
    (
      ["harp", "kite", "car"],
      ["piano", "organ", ""],
      "Every pair led people astray, but 1 of 3 got it from all three clues. It takes more than half.",
    ),
  )

  play(() => {
    party = after_guesses(first, second)
    expect verdict(tab_of(party.di, party))[1..] == [why, "No points for you"]
  })
}

test "guessers who have left are awaited until they're skipped, and count against the setter" {
  play(() => {
    var party = gathered()
    ed = party.seat("Ed")
    party.deal(party.ann, piano)
    party.all_guess(:first, ["harp", "harp", "harp", "harp"])
    for leaver in [copy party.di, ed] { leaver.send(Server.players.leave(party.id)) }
    party.all_guess(:second, ["piano", "piano"])

    host = tab_of(party.ann, party)
    expect host.is_visible("Waiting for Di, Ed")
    for name in ["Di", "Ed"] {
      for label in ["Someone gone quiet?", "Skip {name}", "Skip"] { host.click(label) }
      settle()
    }

    expect verdict(host)[1]
      == "Every pair led people astray, but 2 of 4 got it from all three clues. It takes more than half."
    expect party.points() == [0, 2, 2]
  })
}

test "the host rules on a near spelling while the others watch, and can change their mind" {
  play(() => {
    party = after_guesses(["harp", "kite", "car"], ["piano", "paino", "organ"])
    (host, bo) = (tab_of(party.ann, party), tab_of(party.bo, party))
    expect verdict(bo)[0] == "That's close…"
      and bo.texts(css(".rulings li")) == ["paino The host is deciding"]
    expect not bo.is_visible("Counts") and not bo.is_visible("Should another spelling count?")
    expect guesses(bo)[0] == "Ann 1st harp 2nd piano"

    host.click("Counts")
    settle()
    expect host.texts(css(".rulings [aria-pressed=true]")) == ["Counts"]
    expect verdict(bo)[0] == "Only all three!"
      and guesses(bo)[1] == "Bo (you) +2 1st kite 2nd paino"
    host.click("Doesn't count")
    settle()
    expect verdict(bo)[0] == "Three weren't enough"
      and bo.texts(css(".rulings li")) == ["paino The host didn't count it"]
  })
}

test "only the host's tab says that a ruling is needed, and only until it's made" {
  play(() => {
    party = after_guesses(["harp", "kite", "car"], ["piano", "paino", "organ"])
    scores: Text = "/games/{party.id}/scores"
    (host, bo) = (party.ann.open_tab(scores), party.bo.open_tab(scores))
    expect host.title() == "Your ruling is needed · Friday night" and bo.title() == "Friday night"
    host.click("Go to the round")
    host.click("Counts")
    expect host.title() == "Friday night" and party.points() == [2, 2, 0, 5]
  })
}

test "the host counts a spelling that the app didn't ask about" {
  play(() => {
    party = after_guesses(["harp", "pianoforte", "car"], ["piano", "piano", "piano"])
    host = tab_of(party.ann, party)
    host.click("Should another spelling count?")
    host.click("Count “pianoforte”")
    expect verdict(host)[0] == "Two were enough"
      and guesses(host)[1] == "Bo +5 1st pianoforte 2nd piano"
  })
}

test "a tab in the background says when a guess is needed" {
  play(() => {
    party = gathered()
    tab = tab_of(party.bo, party)
    tab.hide()
    party.deal_piano()
    expect becomes_true(1m, () => tab.title() == "Your guess is needed · Friday night")
  })
}
