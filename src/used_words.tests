import tasks
import test_tabs { BrowserTab, css }
import server/scenarios { TestClient }
import ./dealing
import ./games
import ./main { play }
import ./moves
import ./party { Party, gathered, seated, used_in_round }
import ./players
import ./puzzle { PuzzleText }
import ./puzzles
import ./sample_puzzles { bank, piano, with_word }
import ./screens { settle, tab_of }

with scenarios

test "a used word is refused beside its field, and what was typed stays" with test_tabs {
  play(() => {
    party = gathered()
    party.play_round(party.ann, "piano")
    tab = party.bo.open_tab("/games/{party.id}/puzzle")
    fields = ["Secret word", "Red clue", "Gold clue", "Blue clue"]
    typed: List<Text> = ["PIANO", "grand", "bar", "stool"]
    for i, field in fields { tab.type(field, typed[i]) }
    tab.click("It's ready")
    expect tab.is_visible("That was the word in round 1. Pick another.")
    expect tab.is_focused("Secret word") and fields.map(it => tab.value(it)) == typed
    expect party.bo.send(Server.puzzles.mine(party.id)) is none

    tab.type("Secret word", "hotel")
    tab.click("It's ready")
    expect party.bo.send(Server.puzzles.mine(party.id))?.word == "hotel"
  })
}

test "a word is used for its setter and for a latecomer too, but not in another game" {
  play(() => {
    party = gathered()
    party.play_round(party.ann, "piano")
    expect party.try_word(party.ann, "piano") == used_in_round(1)
    expect party.try_word(seated("Ed", party.ann, party.id), "piano") == used_in_round(1)

    other = Party { ..party, id: party.ann.send(Server.games.start("Saturday")) }
    _ = party.bo.send(Server.players.join(other.overview().code))
    expect other.try_word(party.bo, "piano") == "taken"
  })
}

test "words are the same as they are for a guess" {
  play(() => {
    party = gathered()
    party.play_round(party.ann, "ice-cream")
    party.play_round(party.ann, "café")
    for word in ["icecream", " Ice’Cream "] {
      expect party.try_word(party.bo, word) == used_in_round(1)
    }

    for word in ["CAFÉ", "cafe\u{301}"] {
      expect party.try_word(party.bo, word) == used_in_round(2)
    }

    expect party.try_word(party.bo, "ice-creams") == "taken"
    expect party.try_word(party.cy, "cafe") == "taken"
    expect party.try_word(party.di, "ice-craem") == "taken"
  })
}

test "ß and ss are the same, in a guess and in a used word" {
  play(() => {
    party = gathered()
    party.deal(party.di, with_word("Maße"))
    party.all_guess(:first, ["", "Masse", ""])
    party.all_guess(:second, ["MASSE", "MASSE", "MASSE"])
    expect party.round_for(party.ann).stage is :scored and party.points() == [2, 5, 2, 0]
    expect party.try_word(party.cy, "masse") == "That was the word in round 1. Pick another."
  })
}

test "clues and guesses don't use a word up, and a used word can be either" {
  play(() => {
    party = gathered()
    Party { id, ann, bo, cy, di, .. } = copy party
    party.deal(ann, piano)
    cy.send(Server.moves.guess(id, 1, :first, "harp"))
    party.pass_to_the_end()
    expect party.try_word(bo, "keys") == "taken"
    cy.send(Server.puzzles.write(id, PuzzleText { ..piano, word: "harp", red: "piano" }))

    ann.send(Server.dealing.deal(id, 2))
    di.send(Server.moves.guess(id, 2, :first, "piano"))
    party.pass_to_the_end()
    shown = party.round_for(di)
    guess = shown.guessers.first_where(it => it.is_me)?.seen.first else never
    expect shown.setter == "Bo" and guess.answer == :word("piano") and guess.mark == :wrong
  })
}

test "an edit to a used word is refused, and the waiting puzzle is as it was" with test_tabs {
  play(() => {
    party = gathered()
    party.play_round(party.ann, "piano")
    party.bo.send(Server.puzzles.write(party.id, bank))
    tab = party.bo.open_tab("/games/{party.id}/puzzle")
    tab.type("Secret word", "piano")
    tab.type("Red clue", "keys")
    tab.click("Save changes")
    expect tab.is_visible(used_in_round(1)) and tab.is_focused("Secret word")
    expect tab.value("Secret word") == "piano" and tab.value("Red clue") == "keys"
    expect party.bo.send(Server.puzzles.mine(party.id)) == bank
  })
}

test "a used word is refused before a clue is" {
  play(() => {
    party = gathered()
    party.play_round(party.ann, "piano")
    typed = PuzzleText { ..piano, red: "two words" }
    expect party.bo.send(Server.puzzles.write(party.id, typed)) fails e
      and e.message == used_in_round(1)
  })
}

// ## A waiting puzzle whose word becomes used

const notice = "Your word was the word in round 1."

// Ann and Bo both save "spring" before the first deal, and Ann's is dealt.
fn two_springs() -> Party {
  party = gathered()
  for writer in [copy party.ann, copy party.bo] {
    expect party.try_word(writer, "spring") == "taken"
  }

  party.ann.send(Server.dealing.deal(party.id, 1))
  party
}

// "Play" and "My puzzle".
fn both_screens(party: Party, player: TestClient) -> List<BrowserTab> {
  [tab_of(player, party), player.open_tab("/games/{party.id}/puzzle")]
}

fn is_flagged(tab: BrowserTab) -> Bool { tab.has_text(css("main"), "Your word was") }

test "only its writer is told, once the word is out, and a new word ends the notice"
    with test_tabs {
  play(() => {
    party = two_springs()
    expect party.try_word(party.cy, "harp") == "taken"
    bos = both_screens(party, party.bo)
    expect not bos.any(is_flagged)
    party.pass_to_the_end()
    settle()
    expect bos.all(tab => tab.is_visible(notice))
    for other in [copy party.ann, copy party.cy, copy party.di] {
      expect not both_screens(party, other).any(is_flagged)
    }

    tab = copy bos[0]
    tab.click("Edit your puzzle")
    tab.type("Red clue", "coil")
    tab.click("Save changes")
    expect tab.is_visible(used_in_round(1)) and tab.is_visible(notice)
    expect party.bo.send(Server.puzzles.mine(party.id)) == with_word("spring")

    tab.type("Secret word", "bank")
    tab.click("Save changes")
    settle()
    expect tab.is_visible("Next: round 2") and not bos.any(is_flagged)
  })
}

test "a repeat that's left is dealt as usual, and is then the latest round with it" with test_tabs {
  play(() => {
    party = two_springs()
    party.pass_to_the_end()
    expect party.overview().next_setter == "Bo"
    party.ann.send(Server.dealing.deal(party.id, 2))
    dealt = party.round_for(party.bo)
    expect dealt.is_setter and dealt.word == "spring"
    party.pass_to_the_end()
    expect not both_screens(party, party.bo).any(is_flagged)
    expect party.try_word(party.cy, "spring") == used_in_round(2)
  })
}

test "the notice is off Play during a round, and once the game has ended" with test_tabs {
  play(() => {
    party = two_springs()
    party.pass_to_the_end()
    expect party.try_word(party.cy, "harp") == "taken"
    party.bo.send(Server.players.sit_out(party.id, party.id_of("Bo")))
    _ = seated("Ed", party.ann, party.id)
    party.ann.send(Server.dealing.deal(party.id, 2))
    bos = both_screens(party, party.bo)
    expect bos.map(is_flagged) == [false, true]

    party.ann.send(Server.moves.call_off(party.id, 2))
    settle()
    expect bos.all(tab => tab.is_visible(notice))
    party.ann.send(Server.games.end(party.id))
    settle()
    expect not is_flagged(bos[0])
  })
}

test "a save that races the last guess is either refused or flagged" {
  play(() => {
    party = gathered()
    party.deal_piano()
    party.all_guess(:first, ["", "", ""])
    party.all_guess(:second, ["", ""])
    at_once = [
      (copy party.ann, Server.puzzles.write(party.id, piano)),
      (copy party.cy, Server.moves.pass(party.id, 1, :second)),
      (copy party.bo, Server.puzzles.write(party.id, piano)),
    ]
    replies = tasks.map_index(3, i => at_once[i].0.post_call(at_once[i].1))
    expect replies[1].status() == 200
    for i in [0, 2] {
      flagged = at_once[i].0.send(Server.puzzles.repeated_round(party.id))
      expect if replies[i].status() == 200 {
        flagged == 1
      } else {
        flagged is none and replies[i].contains(used_in_round(1))
      }
    }
  })
}

// ## Words that are still secret

test "the word in play is only used for its setter, until the last second guess" {
  play(() => {
    party = gathered()
    party.deal_piano()
    expect party.try_word(party.di, "piano") == used_in_round(1)
    expect party.try_word(party.ann, "piano") == "taken"
    party.all_guess(:first, ["piano", "kite", "car"])
    party.all_guess(:second, ["piano", "paino"])
    expect party.try_word(party.bo, "piano") == "taken"
    expect party.try_word(seated("Ed", party.ann, party.id), "piano") == "taken"

    party.cy.send(Server.moves.pass(party.id, 1, :second))
    expect party.round_for(party.cy).stage is :rulings
    expect party.try_word(party.cy, "piano") == used_in_round(1)
  })
}

test "the word of a round that was called off is only ever used for its setter" {
  play(() => {
    party = gathered()
    party.deal_piano()
    party.ann.send(Server.moves.call_off(party.id, 1))
    party.play_round(party.ann, "shark")
    expect party.try_word(party.di, "piano") == used_in_round(1)
    expect party.try_word(party.bo, "piano") == "taken"
  })
}

test "a refusal names an earlier round, rather than give away that the word is in play again" {
  play(() => {
    party = gathered()
    party.bo.send(Server.puzzles.write(party.id, piano))
    party.play_round(party.ann, "piano")
    party.ann.send(Server.dealing.deal(party.id, 2))
    expect party.try_word(party.cy, "piano") == used_in_round(1)
    expect party.try_word(party.bo, "piano") == used_in_round(2)
    party.pass_to_the_end()
    expect party.try_word(party.cy, "piano") == used_in_round(2)
  })
}
