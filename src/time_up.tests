// Moving on, once the time for a guess is up.
import tasks
import test_tabs { css }
import server/scenarios { wait }
import ../share/guess_time { GuessTime }
import ./games
import ./main { play }
import ./moves
import ./party { Party, gathered, seated }
import ./players
import ./puzzle { PuzzleText }
import ./round
import ./sample_puzzles { piano }
import ./screens { countdowns, guesses, rings, settle, sitting_out_notice, tab_of }

with scenarios, test_tabs

// The word has the round's number in it, since none can be set twice.
fn ann_sets_piano(party: Party, guess_time: GuessTime, number: Int = 1) {
  party.ann.send(Server.games.set_clock(party.id, guess_time))
  party.deal(party.ann, PuzzleText { ..piano, word: "piano{number}" })
}

// The deal is random, so this calls rounds off until Ed has Bo's pair. Returns that round's number.
fn deal_ed_bos_pair(party: Party) -> Int {
  for number in 1..=100 {
    ann_sets_piano(party, :two_minutes, number: number)
    pairs = party.round_for(party.ann).guessers.map(it => it.seen.missing)
    if pairs[0] == pairs[3] { return number }
    party.ann.send(Server.moves.call_off(party.id, number))
  }

  panic("one deal in six gives them the same pair")
}

test "once time is up, any player skips whoever is awaited, who then sits out" {
  play(() => {
    party = gathered()
    Party { id, ann, bo, cy, di, .. } = copy party
    ed = seated("Ed", ann, id)
    number = deal_ed_bos_pair(party)
    move_on = Server.moves.move_on(id, number, :first)
    party.all_guess(:first, ["harp", "harp", "harp"])
    (cys, eds) = (tab_of(cy, party), tab_of(ed, party))
    wait(119s)
    expect cy.send(move_on) fails e and e.message == "The time isn't up yet."
    expect not cys.is_visible("Move on")

    wait(1s)
    expect cys.is_visible("Moving on skips Ed, who will then sit out.")
    cys.click("Move on")
    expect countdowns(cys) == ["2:00 left"] and not cys.is_visible("Move on")
    settle()
    expect eds.is_visible(sitting_out_notice)
      and guesses(eds)[3] == "Ed (you) 1st Skipped 2nd No guess yet"
    expect [rings(cys), rings(eds)].all(it => it == ["keys", "pedals", "strings"])

    shown = party.round_for(di)
    expect di.send(move_on) fails e and e.message == "The round has already moved on."
    expect party.round_for(di) == shown
    party.all_guess(:second, List.filled(3, "piano{number}"))

    wait(2m)
    expect di.send(move_on) fails e and e.message == "The round has already moved on."
    bo.send(Server.moves.move_on(id, number, :second))
    expect party.points() == [5, 2, 2, 2, 0] and party.sitting_out() == ["Ed"]
  })
}

fn only_di_is_late() -> Party {
  party = gathered()
  ann_sets_piano(party, :one_minute)
  party.all_guess(:first, ["piano1", "kite"])
  wait(90s)
  party
}

test "nothing happens by itself when time is up, and a late guess is taken" {
  play(() => {
    party = only_di_is_late()
    party.di.send(Server.moves.guess(party.id, 1, :first, "car"))
    expect party.round_for(party.di).stage is :second_guesses and party.sitting_out().is_empty()
  })
}

test "if a pair is untried, the page asks first, and the round is called off with its secrets" {
  play(() => {
    party = only_di_is_late()
    tab = tab_of(party.bo, party)
    tab.click("Move on")
    expect tab.has_text(
      css("dialog"),
      "moving on calls the round off. Di will then sit out. Nobody scores, and the puzzle is spent.",
    )
    tab.click("Cancel")
    expect party.round_for(party.bo).stage is :first_guesses

    tab.click("Move on")
    tab.click("Call it off")
    expect tab.is_visible("Called off") and countdowns(tab).is_empty()
    expect party.points() == [0, 0, 0, 0] and party.sitting_out() == ["Di"]
    for guesser in party.guessers() {
      expect rings(tab_of(guesser, party)).count(label => label == "?") == 1
      expect party.round_for(guesser).guessers.all(it => it.is_me or it.seen.first.answer is none)
    }
  })
}

test "a press that arrives late doesn't land on the next round" {
  play(() => {
    party = only_di_is_late()
    party.ann.send(Server.moves.call_off(party.id, 1))
    ann_sets_piano(party, :one_minute, number: 2)
    wait(1h)
    expect party.bo.send(Server.moves.move_on(party.id, 1, :first)) fails e
      and e.message.contains("That round is over")
    expect party.round_for(party.bo).stage is :first_guesses and party.sitting_out().is_empty()
  })
}

test "a guesser who has left is moved on from too, and is in if they join again" {
  play(() => {
    party = only_di_is_late()
    party.di.send(Server.players.leave(party.id))
    expect party.di.send(Server.moves.move_on(party.id, 1, :first)) fails e and e.kind is :not_found
    party.bo.send(Server.moves.move_on(party.id, 1, :first))
    _ = party.di.send(Server.players.join(party.overview().code))
    expect party.round_for(party.di).stage is :called_off and party.sitting_out().is_empty()
  })
}

test "of two presses and a late guess at once, just one is taken" {
  play(() => {
    party = only_di_is_late()
    (senders, move_on) = ([copy party.bo, copy party.cy], Server.moves.move_on(party.id, 1, :first))
    replies = tasks.map_index(3, i => {
      if i < 2 { return senders[i].post_call(move_on) }
      party.di.post_call(Server.moves.guess(party.id, 1, :first, "car"))
    })

    expect replies.map(it => it.status()).sorted() == [200, 400, 400]
    has_guessed = replies[2].status() == 200
    expect party.round_for(party.bo).stage
      == if has_guessed { round.Stage.second_guesses } else { :called_off }
    expect party.sitting_out().size == if has_guessed { 0 } else { 1 }
  })
}
