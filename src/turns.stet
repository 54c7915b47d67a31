// Whose puzzle is played next.

// Of those who have a puzzle waiting, returns whoever has had the fewest turns. In a tie, that's
// the first of them. `past_setters` has an id for each turn so far.
pub fn next_setter(ready_ids: [Text], past_setters: [Text]) -> Text? {
  claim (result is none) == ready_ids.is_empty()
  claim if result is some(chosen) {
    ready_ids.has(chosen) and every other in ready_ids {
      past_setters.count(it => it == chosen) <= past_setters.count(it => it == other)
    }
  }

  ready_ids.min_by(id => past_setters.count(it => it == id))
}

expect next_setter(["ann", "bo", "cy"], ["ann", "cy", "bo", "ann"]) == "bo"
