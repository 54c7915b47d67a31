// The three clues, drawn as Borromean rings: no two of them are linked, but all three hold
// together.
import ../../share/ring { Clues, Ring }

// A ring with no clue is drawn as a dotted outline. `word` goes where all three overlap.
pub view Rings(clues: Clues, word: Text? = none) {
  <figure class="rings">
    <svg viewBox="-200 -210 400 382" aria-hidden="true">
      for ring in Ring.all {
        <circle
          class="wash {ring.name}"
          class.absent={clues.get(ring) is none}
          cy="-78.5"
          r="120"
          transform="rotate({turn(ring)})"
        />
      }
      for ring in Ring.all { <Band ring={ring} is_absent={clues.get(ring) is none}/> }
    </svg>
    for ring in Ring.all {
      if clues.get(ring) is some(clue) {
        <span class="ring-label {ring.name} {size_class(clue)}">{clue}</span>
      } else {
        <span class="ring-label {ring.name} absent" role="img" aria-label="No {ring.name} clue">
          "?"
        </span>
      }
    }
    if word is some(shown) {
      <strong class="ring-label center {size_class(shown)}">{shown}</strong>
    }
  </figure>
}

// Each band is the top one, turned about the center. Its dashes leave two gaps, where it passes
// under the next band.
view Band(ring: Ring, is_absent: Bool) {
  <circle
    class="band {ring.name}"
    class.absent={is_absent}
    r="120"
    pathLength="360"
    transform="rotate({turn(ring)}) translate(0 -78.5) rotate(11)"
  />
}

// The rings at the size of an icon, for the app's name or to say which pair is meant.
pub view RingsIcon(missing: Ring? = none) {
  <svg class="rings-icon" viewBox="-215 -225 430 412" aria-hidden="true">
    for ring in Ring.all { <Band ring={ring} is_absent={missing == ring}/> }
  </svg>
}

// A pair of clues in a line, as in "keys + pedals".
pub view Pair(clues: Clues, missing: Ring) {
  <span class="pair">
    for i, ring in missing.others() key i {
      if i > 0 { " + " }
      if clues.get(ring) is some(clue) {
        <span class="clue {ring.name}">{clue}</span>
      } else {
        <span class="clue {ring.name}" role="img" aria-label="The {ring.name} clue">"?"</span>
      }
    }
  </span>
}

table turn(ring: Ring) -> Int {
  :red  => 0
  :blue => 120
  :gold => 240
}

fn size_class(word: Str) -> Literal {
  match word.char_count() {
    0..=7 => "short"
    8..=12 => "longer"
    else => "longest"
  }
}
