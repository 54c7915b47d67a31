// What a player has typed on "My puzzle" and not saved is kept on their device, as a draft.
import drafts

// A new puzzle and the changes to a waiting one are different drafts.
pub type DraftKind = new_puzzle | changes

// Drafts on players' devices have these names, so a new wording would lose them.
pub fn name(game_id: Str, kind: DraftKind) -> Text {
  match kind {
    :new_puzzle => "new puzzle in {game_id}"
    :changes => "changes in {game_id}"
  }
}

// Erases the draft of the form that the player no longer has. Otherwise the changes to a puzzle
// that was dealt or taken back would turn up in their next one.
pub view DiscardOutdated(game_id: Text, has_puzzle: Bool) {
  task discard {
    restart on game_id, has_puzzle

    outdated = name(game_id, if has_puzzle { :new_puzzle } else { :changes })

    // A draft's `place` is its screen's path and then its name. This may run on another screen, and
    // the name alone has the game in it, so only the end is compared.
    for draft in drafts.all.filter(it => it.place.ends_with(outdated)) { drafts.discard(draft) }
  }
}
