// Words and clues are shown as their writer typed them. A tab's `texts` are from before any style
// has changed their letters, so these tests also measure what Chromium draws.
import test_tabs { BrowserTab, css }
import server/scenarios
import ./dealing
import ./games
import ./main { play }
import ./moves
import ./party { Party, gathered }
import ./players
import ./puzzles { PuzzleText }
import ./screens { rings, settle }

with scenarios, test_tabs

// How wide this text is drawn, in each place where it stands alone.
fn widths_of(tab: BrowserTab, text: Str) -> List<F64> {
  tab.bounding_boxes(css(":not(:has(*))", text: text)).map(box => box.width)
}

fn all_differ(one: [F64], other: [F64]) -> Bool {
  one.size == other.size
    and List.filled_by(one.size, i => (one[i] - other[i]).abs()).all(it => it > 0.5)
}

test "Turkish and German clues keep their letters, and capitals still don't matter to a guess" {
  play(() => {
    party = gathered()
    tab = party.di.open_tab("/games/{party.id}/puzzle")
    tab.type("Blue clue", "MASSE")
    as_mass = widths_of(tab, "MASSE")
    tab.type("Blue clue", "Maße")
    expect all_differ(widths_of(tab, "Maße"), as_mass)

    for (field, text) in [("Secret word", "sabun"), ("Red clue", "kir"), ("Gold clue", "kır")] {
      tab.type(field, text)
    }

    pairs: List<Text> = ["kir + kır", "kir + Maße", "kır + Maße"]
    expect tab.texts(css(".pair")) == pairs
    tab.click("It's ready")
    party.ann.send(Server.dealing.deal(party.id, 1))
    party.all_guess(:first, ["SABUN"])
    party.pass_to_the_end()
    settle()
    expect rings(tab) == ["kir", "kır", "Maße", "sabun"] and tab.texts(css(".pair")) == pairs
    expect party.points() == [3, 0, 0, 0]
    tab.click("Scores")
    expect tab.texts(css(".ring-label")) == ["kir", "kır", "Maße", "sabun"]
  })
}

// A word, its three clues, and a guess that's near. Each is wider with any more capitals.
const lower_case: List<Text> = ["lilt", "fit", "tilt", "lift", "list"]

// Di sets these in a new game. Returns the width of each of them, on each screen that she sees.
fn widths_in_a_game(friends: Party, typed: [Text]) -> List<List<F64>> {
  party = Party { ..friends, id: friends.ann.send(Server.games.start("Another night")) }
  for guest in [copy party.bo, copy party.cy, copy party.di] {
    _ = guest.send(Server.players.join(party.overview().code))
  }

  puzzle = PuzzleText { word: typed[0], red: typed[1], gold: typed[2], blue: typed[3] }
  party.di.send(Server.puzzles.write(party.id, puzzle))
  tab = party.di.open_tab("/games/{party.id}/puzzle")
  var widths = typed[..4].map(text => widths_of(tab, text))

  party.ann.send(Server.dealing.deal(party.id, 1))
  tab.click("Play")
  widths.append(typed[..4].map(text => widths_of(tab, text)))

  party.all_guess(:first, [typed[4]])
  party.pass_to_the_end()
  party.ann.send(Server.moves.rule_on(party.id, 1, typed[4], true))
  tab.click("Scores")
  widths.append(typed[..4].map(text => widths_of(tab, text)))
  for link in ["Round 1, by Di", "Play"] {
    tab.click(link)
    widths.append(typed.map(text => widths_of(tab, text)))
  }

  tab.close()
  widths
}

test "no screen changes the capitals of a word, a clue or a guess" {
  set_time_limit(5m)
  play(() => {
    friends = gathered()
    lower = widths_in_a_game(friends, lower_case)
    capitalized = widths_in_a_game(friends, lower_case.map(it => it[..1].upper_ascii() + it[1..]))
    upper = widths_in_a_game(friends, lower_case.map(it => it.upper_ascii()))
    for i, widths in lower {
      expect all_differ(widths, capitalized[i]) and all_differ(capitalized[i], upper[i])
    }
  })
}
