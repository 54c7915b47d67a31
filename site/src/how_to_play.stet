// The rules, with a puzzle to try them on.
import ../../share/limits { max_players, min_players }
import ../../share/points
import ../../share/ring { Clues, Ring }
import ./layout { Shell }
import ./rings { Pair, Rings }

view HowToPlayScreen() at "/how-to-play" in Shell {
  <title>"How to play"</title>
  <main class="flow"><HowToPlay/></main>
}

pub view HowToPlay() {
  <section class="card stack">
    <h2>"How to play"</h2>
    <div class="halves">
      <ol class="rules">
        <li>
          <strong>"Everyone writes a puzzle. "</strong>
          "It's a secret word and three one-word clues. You need {min_players} to {max_players} players, who take turns as the setter."
        </li>
        <li>
          <strong>"Guess from two clues. "</strong>
          "Each guesser is dealt a pair, and locks in a guess. A right one is worth {points.for_first_guess} points."
        </li>
        <li>
          <strong>"Guess from all three. "</strong>
          "Everyone sees the third clue and tries again, for {points.for_second_guess} points. The host rules on near spellings."
        </li>
        <li>
          <strong>"Only all three! "</strong>
          "The setter gets {points.for_setter} points if every first guess misses and more than half of the second guesses are right."
        </li>
      </ol>
      <Example/>
    </div>
  </section>
}

const example = Clues { red: "keys", gold: "pedals", blue: "strings" }

table leads_to(missing: Ring?) -> Str {
  some(:blue) => "car?"
  some(:gold) => "guitar?"
  some(:red)  => "harp?"
  none        => "piano!"
}

pub view Example() {
  var missing: Ring? = :blue
  live clues = if @missing is some(ring) { example.without(ring) } else { example }

  <div class="stack example">
    <Rings clues={@clues} word={leads_to(@missing)}/>
    <div class="example-choices" role="group" aria-label="Try an example">
      for ring in Ring.all.reversed() {
        <button class="plain" aria-pressed={@missing == ring} on.click={@missing = ring}>
          <Pair clues={example} missing={ring}/>
        </button>
      }
      <button class="plain" aria-pressed={@missing is none} on.click={@missing = none}>
        "Try all three"
      </button>
    </div>
  </div>
}
