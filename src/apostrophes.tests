// The apostrophe ʼ (U+02BC), and accents with no letter to sit on, in whole games.
import server/scenarios
import ./main { play }
import ./moves
import ./party { Party, gathered, used_in_round }
import ./puzzle { PuzzleText }
import ./puzzles
import ./round { Spelling }
import ./sample_puzzles { piano, with_word }

with scenarios

test "a plural with another apostrophe goes to the host, and the word is then used" {
  (does_count, points) = each((false, [5, 2, 2, 2]), (true, [0, 5, 2, 2]))
  play(() => {
    party = gathered()
    Party { id, ann, bo, .. } = copy party
    party.deal(ann, with_word("м'яч"))
    party.all_guess(:first, ["м\u{2bc}ячі", "", ""])
    party.all_guess(:second, ["м\u{2bc}яч", "м\u{2bc}яч", "м\u{2bc}яч"])
    expect party.round_for(ann).outcome?.spellings
      == [Spelling { text: "м\u{2bc}ячі", verdict: :owed }]
    expect party.points() == [0, 0, 0, 0]
    ann.send(Server.moves.rule_on(id, 1, "м\u{2bc}ячі", does_count))
    expect party.points() == points
    expect party.try_word(bo, "м\u{2bc}яч") == used_in_round(1)
  })
}

test "a lone apostrophe or a leading accent is refused as a word, a clue or a guess" {
  play(() => {
    party = gathered()
    Party { id, bo, cy, .. } = copy party
    party.deal_piano()
    for typed in ["\u{2bc}", "\u{301}", "\u{301}a"] {
      for call in [
        Server.puzzles.write(id, PuzzleText { ..piano, red: typed }),
        Server.puzzles.write(id, with_word(typed)),
        Server.moves.guess(id, 1, :first, typed),
      ] {
        expect bo.send(call) fails e and e.message == "Use one word, of up to 20 letters."
      }
    }

    bo.send(Server.puzzles.write(id, PuzzleText { ..piano, red: "cafe\u{301}" }))
    cy.send(Server.puzzles.write(id, PuzzleText { ..piano, red: "हिन्दी" }))
  })
}
