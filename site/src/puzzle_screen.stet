// Where a player writes the puzzle for their turn, and sees it take shape.
import calls
import drafts
import editing { Draft }
import icons { Icon }
import router
import widgets/dialog
import ../../share/ring { Clues, Ring }
import ../../src/puzzles { PuzzleText }
import ../../src/word_ideas
import ./game_layout { GameLayout }
import ./layout { Field }
import ./puzzle_drafts
import ./repeat_notice { RepeatNotice }
import ./rings { Pair, Rings }

view PuzzleScreen(game_id: Text) at "/games/{game_id}/puzzle" in GameLayout {
  live waiting = await Server.puzzles.mine(game_id)
  live repeated = await Server.puzzles.repeated_round(game_id)

  if @repeated is some(number) { <RepeatNotice game_id={game_id} number={number}/> }
  <section class="card stack">
    <hgroup>
      <h2>"Your puzzle"</h2>
      <p>
        "Write three clues that point to your word together, while any two of them point somewhere else. Only you can see it until it's dealt."
      </p>
    </hgroup>
    if @waiting is some(saved) {
      <PuzzleEditor game_id={game_id} saved={saved}/>
    } else {
      <NewPuzzleForm game_id={game_id}/>
    }
  </section>
}

view NewPuzzleForm(game_id: Text) {
  var draft = Draft<PuzzleText>.blank()

  <form
    edits={edit @draft}
    key={game_id}
    on.submit={
      await Server.puzzles.write(game_id, form)
      router.push("/games/{game_id}")
    }
  >
    <PuzzleFields game_id={game_id} puzzle={edit @draft}/>
    <drafts.Autosave name={puzzle_drafts.name(game_id, :new_puzzle)}/>
    <footer><button class="primary">"It's ready"</button></footer>
  </form>
}

view PuzzleEditor(game_id: Text, saved: PuzzleText) {
  var draft = Draft.of(saved)
  live decision = calls.deciding_on(saved)

  // With this as the key, kept changes aren't put into another puzzle, written on another device.
  var opened_word = saved.word

  fn take_back() {
    if await dialog.confirm(
      "Take back your puzzle?",
      detail: "It will be erased, and you can write another.",
      accept: "Erase it",
      is_destructive: true,
    ) {
      await Server.puzzles.take_back(game_id, @decision.seen)
    }
  }

  <form
    edits={edit @draft}
    key={@opened_word}
    on.submit={
      await Server.puzzles.revise(game_id, form)
      router.push("/games/{game_id}")
    }
  >
    <PuzzleFields game_id={game_id} puzzle={edit @draft}/>
    <drafts.Autosave name={puzzle_drafts.name(game_id, :changes)}/>
    <footer>
      <button class="primary">"Save changes"</button>
      <button type="button" class="ghost" on.click={await take_back()}>"Take it back"</button>
    </footer>
  </form>
}

view PuzzleFields(game_id: Text, edit puzzle: Draft<PuzzleText>) {
  var is_out_of_ideas = false
  live clues = Clues {
    red: unless_blank(@puzzle.red.text()),
    gold: unless_blank(@puzzle.gold.text()),
    blue: unless_blank(@puzzle.blue.text()),
  }

  // This asks at each press, since the screen may be behind.
  fn give_word() {
    typed = Text(@puzzle.word.text())
    ideas = await Server.word_ideas.unused(game_id)
    @is_out_of_ideas = ideas.is_empty()

    // A slow reply mustn't replace a word that was typed in the meantime.
    if ideas.is_empty() or @puzzle.word.text() != typed { return }
    @puzzle.word.set(ideas[Random.below(ideas.size)])
  }

  <div class="halves">
    <div class="stack">
      <Field label="Secret word" value={edit @puzzle.word} required autocomplete="off"/>
      <button type="button" class="ghost small idea" on.click={await give_word()}>
        <Icon name={icons.dices}/>
        "Give me a word"
      </button>
      if @is_out_of_ideas {
        <p class="muted" role="alert">
          "This game has used all of my words, so none is left. Type one of your own."
        </p>
      }
      <Field
        label="Red clue"
        class="red-clue"
        value={edit @puzzle.red}
        required
        autocomplete="off"
      />
      <Field
        label="Gold clue"
        class="gold-clue"
        value={edit @puzzle.gold}
        required
        autocomplete="off"
      />
      <Field
        label="Blue clue"
        class="blue-clue"
        value={edit @puzzle.blue}
        required
        autocomplete="off"
      />
    </div>
    <Rings clues={@clues} word={unless_blank(@puzzle.word.text())}/>
  </div>
  <h3>"Try each pair. Does it lead somewhere else?"</h3>
  <ul class="pair-cards">
    for missing in Ring.all.reversed() {
      <li><Pair clues={@clues} missing={missing}/></li>
    }
  </ul>
}

fn unless_blank(typed: Str) -> Text? {
  if typed.is_blank() { none } else { typed.trim() }
}
