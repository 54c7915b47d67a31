// Words and clues are shown as their writer typed them. A tab's `texts` are from before any style
// has changed their letters, so these tests also measure what Chromium draws.
import test_tabs { BrowserTab, css }
import server/scenarios
import ./dealing
import ./main { play }
import ./moves
import ./party { Party, gathered }
import ./puzzles { PuzzleText }
import ./rounds { rings, settle }

with scenarios, test_tabs

// How wide this text is drawn, in each place where it stands alone.
fn widths_of(tab: BrowserTab, text: Str) -> List<F64> {
  tab.bounding_boxes(css(":not(:has(*))", text: text)).map(box => box.width)
}

fn all_differ(one: [F64], other: [F64]) -> Bool {
  one.size == other.size
    and List.filled_by(one.size, i => (one[i] - other[i]).abs()).all(it => it > 0.5)
}

test "Turkish and German clues keep their letters, and capitals still don't matter to a guess" {
  play(() => {
    party = gathered()
    tab = party.di.open_tab("/games/{party.id}/puzzle")
    tab.type("Blue clue", "MASSE")
    as_mass = widths_of(tab, "MASSE")
    tab.type("Blue clue", "Maße")
    expect all_differ(widths_of(tab, "Maße"), as_mass)

    for (field, text) in [("Secret word", "sabun"), ("Red clue", "kir"), ("Gold clue", "kır")] {
      tab.type(field, text)
    }

    pairs: List<Text> = ["kir + kır", "kir + Maße", "kır + Maße"]
    expect tab.texts(css(".pair")) == pairs
    tab.click("It's ready")
    party.ann.send(Server.dealing.deal(party.id, 1))
    party.all_guess(:first, ["SABUN"])
    party.pass_to_the_end()
    settle()
    expect rings(tab) == ["kir", "kır", "Maße", "sabun"] and tab.texts(css(".pair")) == pairs
    expect party.points() == [3, 0, 0, 0]
    tab.click("Scores")
    expect tab.texts(css(".ring-label")) == ["kir", "kır", "Maße", "sabun"]
  })
}
