import test_tabs
import server/scenarios { wait }
import ./dealing
import ./games
import ./main { play }
import ./moves
import ./party { Party, gathered, used_in_round }
import ./puzzles
import ./sample_puzzles { with_word }
import ./words

with scenarios

pub fn all_ideas() -> List<Text> { ideas.words().list().map(it => Text(it)) }

expect all_ideas().all(it => words.Word.of(it) is not none)

test "the button gives the one word that's left, and then says that none is" with test_tabs {
  set_time_limit(5m)
  play(() => {
    party = gathered()
    for word in all_ideas() {
      if word != "wolf" { party.play_round(party.ann, word.upper_ascii()) }
    }

    tab = party.bo.open_tab("/games/{party.id}/puzzle")
    none_left = "This game has used all of my words, so none is left. Type one of your own."
    for _ in 0..5 {
      tab.type("Secret word", "tu")
      tab.click("Give me a word")
      expect tab.value("Secret word") == "wolf" and not tab.is_visible(none_left)
    }

    party.play_round(party.ann, "wolf")
    tab.type("Secret word", "tuba")
    tab.click("Give me a word")
    expect tab.is_visible(none_left) and tab.value("Secret word") == "tuba"
    for (field, clue) in [("Red clue", "brass"), ("Gold clue", "low"), ("Blue clue", "oompah")] {
      tab.type(field, clue)
    }

    tab.click("It's ready")
    expect party.bo.send(Server.puzzles.mine(party.id))?.word == "tuba"
  })
}

test "a word is still offered while it's secret or only waiting, and in another game" {
  play(() => {
    party = gathered()
    Party { id, ann, bo, cy, di, .. } = copy party
    unused = Server.word_ideas.unused(id)
    di.send(Server.puzzles.write(id, with_word("Light-house")))
    expect bo.send(unused) == all_ideas()

    ann.send(Server.dealing.deal(id, 1))
    rest = all_ideas().filter(it => it != "lighthouse")
    expect bo.send(unused) == all_ideas() and di.send(unused) == rest
    party.pass_to_the_end()
    expect bo.send(unused) == rest

    party.deal(cy, with_word("wolf"))
    ann.send(Server.moves.call_off(id, 2))
    expect bo.send(unused) == rest and not cy.send(unused).has("wolf")
    expect bo.send(Server.word_ideas.unused(bo.send(Server.games.start("Sunday")))) == all_ideas()
  })
}

test "the button's word can replace one that was refused" with test_tabs {
  play(() => {
    party = gathered()
    party.play_round(party.ann, "piano")
    party.bo.send(Server.puzzles.write(party.id, with_word("tuba")))
    tab = party.bo.open_tab("/games/{party.id}/puzzle")
    tab.type("Secret word", "piano")
    tab.click("Save changes")
    expect tab.is_visible(used_in_round(1))
    tab.click("Give me a word")
    given = tab.value("Secret word")
    expect all_ideas().has(given) and not tab.is_visible(used_in_round(1))
    tab.click("Save changes")
    expect party.bo.send(Server.puzzles.mine(party.id)) == with_word(given)
  })
}

test "a word that arrives late doesn't replace one that was typed meanwhile" with test_tabs {
  play(() => {
    party = gathered()
    tab = party.bo.open_tab("/games/{party.id}/puzzle")
    tab.set_network(:late_request(5s), only: "word_ideas")
    tab.click("Give me a word")
    expect tab.value("Secret word") == ""
    tab.type("Secret word", "tuba")
    wait(20s)
    expect tab.value("Secret word") == "tuba"
  })
}
