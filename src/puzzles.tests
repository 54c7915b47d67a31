import test_tabs { css }
import server/scenarios { anonymous }
import server/two_worlds
import ./account { joined, signed_in }
import ./main { play }
import ./party { Party, gathered }
import ./sample_puzzles { piano, shark }
import ./screens { settle }

with scenarios

test "a player has one puzzle waiting, which they can edit and take back" {
  play(() => {
    Party { id, bo, .. } = gathered()
    bo.send(Server.puzzles.write(id, piano))
    expect bo.send(Server.puzzles.write(id, piano)) fails e and e.message.contains("already have")

    organ = PuzzleText { ..piano, word: "organ", blue: "pipes" }
    _ = bo.send(Server.puzzles.revise(id, Edit.of(piano, organ)))
    expect bo.send(Server.puzzles.mine(id)) == organ
    expect bo.send(Server.puzzles.take_back(id, Seen.of(piano))) fails e
      and e.code == "changed_elsewhere"
    bo.send(Server.puzzles.take_back(id, Seen.of(organ)))
    expect bo.send(Server.puzzles.mine(id)) is none
    expect bo.send(Server.puzzles.revise(id, Edit.of(organ, piano))) fails e
      and e.message.contains("isn't waiting")
  })
}

test "a stranger can't put a puzzle in a game" {
  play(() => {
    party = gathered()
    expect joined("Mal").send(Server.puzzles.write(party.id, piano)) fails e
      and e.kind is :not_found
  })
}

test "nobody else can tell what's in a waiting puzzle, even the host or the site's admin" {
  set_time_limit(5m)
  two_worlds.run(play, worlds => {
    Party { id, ann, bo, cy, .. } = gathered()
    _ = worlds.secretly_either(
      owner: bo,
      outsiders: [ann, cy, signed_in("admin"), anonymous()],
      () => bo.post_call(Server.puzzles.write(id, piano)),
      () => bo.post_call(Server.puzzles.write(id, shark)),
    )
  })
}

// ## Through the page

test "a player writes a puzzle, sees each pair as they type, and mends a mistake" with test_tabs {
  play(() => {
    Party { id, bo, .. } = gathered()
    tab = bo.open_tab("/games/{id}")
    tab.click("My puzzle")
    tab.click("Give me a word")
    expect tab.value("Secret word") != ""
    tab.type("Secret word", "piano")
    tab.type("Red clue", "keys")
    tab.type("Blue clue", "strings")
    expect tab.texts(css(".ring-label")) == ["keys", "?", "strings", "piano"]
    expect tab.texts(css(".pair")) == ["keys + ?", "keys + strings", "? + strings"]

    tab.type("Gold clue", "foot pedals")
    tab.click("It's ready")
    expect tab.is_visible("Use one word, of up to 20 letters.") and tab.is_focused("Gold clue")
    tab.type("Gold clue", "pedals")
    tab.click("It's ready")
    expect tab.address() == "/games/{id}" and bo.send(Server.puzzles.mine(id)) == piano
    expect tab.texts(css(".players small"))
      == ["Host · No puzzle yet", "Puzzle ready", "No puzzle yet", "No puzzle yet"]
  })
}

test "a player edits their puzzle, and then takes it back" with test_tabs {
  play(() => {
    Party { id, bo, .. } = gathered()
    bo.send(Server.puzzles.write(id, piano))
    tab = bo.open_tab("/games/{id}/puzzle")
    tab.type("Blue clue", "hammers")
    tab.click("Save changes")
    expect bo.send(Server.puzzles.mine(id)) == PuzzleText { ..piano, blue: "hammers" }

    tab.click("My puzzle")
    tab.click("Take it back")
    tab.click("Erase it")
    expect bo.send(Server.puzzles.mine(id)) is none and tab.value("Secret word") == ""
  })
}

test "a player who is called away to guess finds their puzzle as they left it" with test_tabs {
  play(() => {
    party = gathered()
    tab = party.bo.open_tab("/games/{party.id}/puzzle")
    tab.type("Secret word", "shark")
    tab.type("Red clue", "loan")
    party.deal_piano()
    settle()
    expect tab.title() == "Your guess is needed · Friday night"
    tab.click("Go to the round")
    tab.click("Pass")
    tab.click("Yes, pass")
    tab.click("My puzzle")
    expect tab.value("Secret word") == "shark" and tab.value("Red clue") == "loan"
    expect not tab.is_visible("Go to the round")
  })
}
