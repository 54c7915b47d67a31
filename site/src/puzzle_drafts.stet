// What a player has typed on "My puzzle" and not saved is kept on their device, as a draft.
import drafts

// A new puzzle and the changes to a waiting one are different drafts.
pub fn name(game_id: Str, has_puzzle: Bool) -> Text {
  if has_puzzle { "changes in {game_id}" } else { "new puzzle in {game_id}" }
}

// Erases the draft of the form that the player no longer has. Otherwise the changes to a puzzle
// that was dealt or taken back would turn up in their next one.
pub view DiscardOutdated(game_id: Text, has_puzzle: Bool) {
  task discard {
    restart on game_id, has_puzzle

    outdated = name(game_id, not has_puzzle)
    for draft in drafts.all.filter(it => it.place.ends_with(outdated)) { drafts.discard(draft) }
  }
}
