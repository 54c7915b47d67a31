// Where a player writes the puzzle for their turn, and sees it take shape.
import calls
import editing { Draft }
import icons { Icon }
import router
import widgets/dialog
import ../../share/ring { Clues, Ring }
import ../../src/puzzles { PuzzleText }
import ./game_layout { GameLayout }
import ./layout { Field }
import ./repeat_notice { RepeatNotice }
import ./rings { Pair, Rings }
import ./word_ideas

view PuzzleScreen(game_id: Text) at "/games/{game_id}/puzzle" in GameLayout {
  live waiting = await Server.puzzles.mine(game_id)
  live repeated = await Server.puzzles.repeated_round(game_id)

  if @repeated is some(number) { <RepeatNotice game_id={game_id} number={number}/> }
  <section class="card stack">
    <hgroup>
      <h2>"Your puzzle"</h2>
      <p>
        "Write three clues that point to your word together, while any two of them point somewhere else. Only you can see it until it's dealt."
      </p>
    </hgroup>
    if @waiting is some(saved) {
      <PuzzleEditor game_id={game_id} saved={saved}/>
    } else {
      <NewPuzzleForm game_id={game_id}/>
    }
  </section>
}

view NewPuzzleForm(game_id: Text) {
  var draft = Draft<PuzzleText>.blank()

  <form
    edits={edit @draft}
    key={game_id}
    on.submit={
      await Server.puzzles.write(game_id, form)
      router.push("/games/{game_id}")
    }
  >
    <PuzzleFields puzzle={edit @draft}/>
    <footer><button class="primary">"It's ready"</button></footer>
  </form>
}

view PuzzleEditor(game_id: Text, saved: PuzzleText) {
  var draft = Draft.of(saved)
  live decision = calls.deciding_on(saved)

  <form
    edits={edit @draft}
    key={game_id}
    on.submit={
      await Server.puzzles.revise(game_id, form)
      router.push("/games/{game_id}")
    }
  >
    <PuzzleFields puzzle={edit @draft}/>
    <footer>
      <button class="primary">"Save changes"</button>
      <button
        type="button"
        class="ghost"
        on.click={
          if await dialog.confirm(
            "Take back your puzzle?",
            detail: "It will be erased, and you can write another.",
            accept: "Erase it",
            is_destructive: true,
          ) {
            await Server.puzzles.take_back(game_id, @decision.seen)
          }
        }
      >
        "Take it back"
      </button>
    </footer>
  </form>
}

view PuzzleFields(edit puzzle: Draft<PuzzleText>) {
  live clues = Clues {
    red: unless_blank(@puzzle.red.text()),
    gold: unless_blank(@puzzle.gold.text()),
    blue: unless_blank(@puzzle.blue.text()),
  }

  <div class="halves">
    <div class="stack">
      <Field label="Secret word" value={edit @puzzle.word} required autocomplete="off"/>
      <button
        type="button"
        class="ghost small idea"
        on.click={@puzzle.word.set(word_ideas.random())}
      >
        <Icon name={icons.dices}/>
        "Give me a word"
      </button>
      <Field
        label="Red clue"
        class="red-clue"
        value={edit @puzzle.red}
        required
        autocomplete="off"
      />
      <Field
        label="Gold clue"
        class="gold-clue"
        value={edit @puzzle.gold}
        required
        autocomplete="off"
      />
      <Field
        label="Blue clue"
        class="blue-clue"
        value={edit @puzzle.blue}
        required
        autocomplete="off"
      />
    </div>
    <Rings clues={@clues} word={unless_blank(@puzzle.word.text())}/>
  </div>
  <h3>"Try each pair. Does it lead somewhere else?"</h3>
  <ul class="pair-cards">
    for missing in Ring.all.reversed() {
      <li><Pair clues={@clues} missing={missing}/></li>
    }
  </ul>
}

fn unless_blank(typed: Str) -> Text? {
  if typed.is_blank() { none } else { typed.trim() }
}
