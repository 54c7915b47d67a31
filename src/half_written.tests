// What a player has typed on "My puzzle", and not saved.
import calls { Edit, Seen }
import random
import test_tabs { BrowserTab, TabStorageArea, css }
import server/scenarios { move_clock }
import ./account { sign_in_by_form }
import ./dealing
import ./games
import ./main { play }
import ./moves
import ./party { Party, gathered }
import ./puzzle { PuzzleText }
import ./puzzles
import ./sample_puzzles { bank, leaf, piano }
import ./screens { settle }

with scenarios, test_tabs

const blank = PuzzleText { word: "", red: "", gold: "", blue: "" }

fn form_in(tab: BrowserTab) -> PuzzleText {
  PuzzleText {
    word: tab.value("Secret word"),
    red: tab.value("Red clue"),
    gold: tab.value("Gold clue"),
    blue: tab.value("Blue clue"),
  }
}

fn tells_of_lost_text(tab: BrowserTab) -> Bool { tab.has_text(css("body"), "You had typed") }

// Returns Bo's tab, and what's in its form.
fn half_written(party: Party) -> (BrowserTab, PuzzleText) {
  tab = party.bo.open_tab("/games/{party.id}/puzzle")
  tab.click("Give me a word")
  tab.type("Red clue", "loan")
  tab.type("Blue clue", "fin")
  word = tab.value("Secret word")
  expect word != ""
  (tab, PuzzleText { word, red: "loan", gold: "", blue: "fin" })
}

test "a puzzle with the button's word is still there after a guess, and after a reload" {
  by_back = each(false, true)
  play(() => {
    party = gathered()
    (tab, typed) = half_written(party)
    party.deal_piano()
    settle()
    tab.click("Go to the round")
    tab.type("Your first guess", "harp")
    tab.click("Lock it in")
    if by_back { tab.back() } else { tab.click("My puzzle") }
    expect form_in(tab) == typed and not tells_of_lost_text(tab)

    tab.click("Copy the link")
    tab.reload()
    expect form_in(tab) == typed and not tells_of_lost_text(tab)

    tab.visit("/games/{party.bo.send(Server.games.start("Sunday"))}/puzzle")
    expect form_in(tab) == blank
  })
}

test "a puzzle that the server refused is still there after a reload" {
  play(() => {
    (tab, typed) = half_written(gathered())
    tab.type("Gold clue", "fish tank")
    tab.click("It's ready")
    expect tab.is_visible("Use one word, of up to 20 letters.")
    tab.reload()
    expect form_in(tab) == PuzzleText { ..typed, gold: "fish tank" }
  })
}

fn is_on_device(tab: BrowserTab, text: Str) -> Bool {
  TabStorageArea.all.any(area => {
    tab.stored_keys(area).any(key => tab.stored(area, key) is some(kept) and kept.contains(text))
  })
}

test "whoever signs in next on that tab sees none of it" {
  signs_out = each(true, false)
  play(() => {
    party = gathered()
    (tab, typed) = half_written(party)
    expect is_on_device(tab, "loan")
    if signs_out {
      tab.click("Sign out")
      expect not is_on_device(tab, "loan")
    } else {
      move_clock(24h * 31)  // Bo's session ends.
      tab.click("Give me a word")
    }

    sign_in_by_form(tab, "Cy", "a-password")
    tab.visit("/games/{party.id}/puzzle")
    expect form_in(tab) == blank
    expect not [copy typed.word, "loan", "fin"].any(it => tab.screen().contains(it))
  })
}

test "a second tab carries on with a form that was left, and the first can take it back" {
  play(() => {
    party = gathered()
    (tab, typed) = half_written(party)
    tab.click("Play")
    other = party.bo.open_tab("/games/{party.id}/puzzle")
    expect form_in(other) == typed
    other.type("Gold clue", "tank")
    tab.click("My puzzle")
    tab.click("Continue here")
    expect form_in(tab) == PuzzleText { ..typed, gold: "tank" }
  })
}

test "unsaved changes are kept until the puzzle is taken back" {
  play(() => {
    Party { id, bo, .. } = gathered()
    bo.send(Server.puzzles.write(id, bank))
    tab = bo.open_tab("/games/{id}/puzzle")
    tab.type("Red clue", "money")
    tab.click("Play")
    tab.click("My puzzle")
    expect form_in(tab) == PuzzleText { ..bank, red: "money" }
    expect bo.send(Server.puzzles.mine(id)) == bank

    tab.click("Take it back")
    tab.click("Erase it")
    expect form_in(tab) == blank and not tells_of_lost_text(tab)
    tab.reload()
    expect form_in(tab) == blank and not tells_of_lost_text(tab)
  })
}

const typed_earlier = "You typed this earlier, and it hasn't been saved."

test "Discard empties a new puzzle's form for good" {
  play(() => {
    Party { id, bo, .. } = gathered()
    tab = bo.open_tab("/games/{id}/puzzle")
    tab.type("Secret word", "bell")
    tab.reload()
    expect tab.is_visible(typed_earlier)
    tab.click("Discard")
    expect form_in(tab) == blank
    tab.reload()
    expect form_in(tab) == blank
  })
}

test "Discard puts a waiting puzzle's form back as it was saved, for good" {
  play(() => {
    Party { id, bo, .. } = gathered()
    bo.send(Server.puzzles.write(id, piano))
    tab = bo.open_tab("/games/{id}/puzzle")
    tab.type("Red clue", "money")
    tab.reload()
    tab.click("Discard")
    expect form_in(tab) == piano
    tab.reload()
    expect form_in(tab) == piano
  })
}

test "unsaved changes join another device's, but don't go into another puzzle" {
  play(() => {
    Party { id, bo, .. } = gathered()
    bo.send(Server.puzzles.write(id, bank))
    tab = bo.open_tab("/games/{id}/puzzle")
    tab.type("Red clue", "money")
    safe = bo.send(Server.puzzles.revise(id, Edit.of(bank, PuzzleText { ..bank, word: "safe" })))
    settle()
    expect form_in(tab) == PuzzleText { ..safe, red: "money" }

    tab.click("Only All Three")
    bo.send(Server.puzzles.take_back(id, Seen.of(safe)))
    bo.send(Server.puzzles.write(id, leaf))
    tab.visit("/games/{id}/puzzle")
    expect form_in(tab) == leaf
  })
}

// ## Any presses, in any order

type Step =
  | type_a_field
  | fill_in
  | ask_for_a_word
  | copy_the_link
  | set_the_clock
  | decline_a_question
  | look_away
  | reload
  | save
  | take_back
  | lose_it_while_away

// Ann, who is the host, and what she should find on "My puzzle".
data Writer { party: Party, tab: BrowserTab, form: PuzzleText = blank, waiting: PuzzleText? = none }

// Each step has a number, so that no text is typed twice.
fn Writer.make(edit self, step: Step, number: Int, edit rng: random.Rng) {
  match step {
    :type_a_field => @type_in(rng.below(4), number)
    :fill_in => for field in 0..4 { @type_in(field, number) }
    :ask_for_a_word => {
      @tab.click("Give me a word")
      @form.word = @tab.value("Secret word")
    }
    :copy_the_link => @tab.click("Copy the link")
    :set_the_clock => for label in ["Set the clock", "1 hour"] { @tab.click(label) }
    :decline_a_question => for label in ["Change the code", "Cancel"] { @tab.click(label) }
    :look_away => {
      @tab.click(["Play", "Scores", "How to play", "Only All Three"][rng.below(4)])
      if rng.below(2) == 0 { @tab.reload() }
      if rng.below(2) == 0 { @tab.back() } else { @follow_links_back() }
    }
    :reload => @tab.reload()
    :save => @save()
    :take_back if @waiting is not none => {
      for label in ["Take it back", "Erase it"] { @tab.click(label) }
      (@form, @waiting) = (blank, none)
    }
    :lose_it_while_away if @waiting is some(saved) => {
      @tab.click("Play")
      if rng.below(2) == 0 { @deal_and_call_off() } else { @take_back_elsewhere(saved) }
      settle()
      @follow_links_back()
      (@form, @waiting) = (blank, none)
    }
    :take_back | :lose_it_while_away => {}
  }
}

fn Writer.type_in(edit self, field: Int, number: Int) {
  text: Text = "{["w", "r", "g", "b"][field]}{number}"
  @tab.type(["Secret word", "Red clue", "Gold clue", "Blue clue"][field], text)
  match field {
    0 => @form.word = text
    1 => @form.red = text
    2 => @form.gold = text
    else => @form.blue = text
  }
}

// A form with an empty field is refused.
fn Writer.save(edit self) {
  @tab.click(if @waiting is none { "It's ready" } else { "Save changes" })
  if [@form.word, @form.red, @form.gold, @form.blue].has("") { return }
  @waiting = copy @form
  @follow_links_back()
}

fn Writer.follow_links_back(self) {
  if not @tab.is_visible("My puzzle") {
    for label in ["Only All Three", "Friday night"] { @tab.click(label) }
  }

  @tab.click("My puzzle")
}

fn Writer.deal_and_call_off(self) {
  number = @party.overview().rounds_dealt + 1
  @party.ann.send(Server.dealing.deal(@party.id, number))
  @party.ann.send(Server.moves.call_off(@party.id, number))
}

fn Writer.take_back_elsewhere(self, saved: PuzzleText) {
  @party.ann.send(Server.puzzles.take_back(@party.id, Seen.of(saved)))
}

test "the form is as its writer left it, until the puzzle is saved or gone" {
  set_time_limit(5m)
  seed = u64(each(0..8))
  play(() => {
    party = gathered()
    tab = party.ann.open_tab("/games/{party.id}/puzzle")
    var ann = Writer { party: copy party, tab }, rng = random.new(seed)
    for number in 0..40 {
      step = Step.all[rng.below(Step.all.size)]
      ann.make(step, number, edit rng)
      settle()
      expect (step, form_in(tab)) == (step, ann.form) and not tells_of_lost_text(tab)
      expect party.ann.send(Server.puzzles.mine(party.id)) == ann.waiting
    }
  })
}
