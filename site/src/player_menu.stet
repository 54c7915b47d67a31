// The host's menu for another player: sitting them out, handing over to them, or removing them.
import icons { Icon }
import widgets/dialog
import widgets/menus
import ../../src/overview { Overview, Player }
import ../../src/players

pub view PlayerMenu(game: Overview, player: Player) {
  <menus.Menu class="ghost icon small" aria-label="Options for {player.name}">
    view label() { <Icon name={icons.ellipsis_vertical}/> }
    if not player.is_sitting_out {
      <menus.MenuItem on.click={sit_out(game.id, player)}>"Sit {player.name} out"</menus.MenuItem>
    }
    <menus.MenuItem on.click={hand_over(game.id, player)}>
      "Make {player.name} the host"
    </menus.MenuItem>
    <menus.MenuItem on.click={remove(game.id, player)}>"Remove {player.name}"</menus.MenuItem>
  </menus.Menu>
}

// These are actions so that a second pick is dropped while the first is on its way.
action sit_out(game_id: Text, player: Player) {
  skip if running

  if await dialog.confirm(
    "Sit {player.name} out?",
    detail: "New rounds will be dealt without them, and only they can bring themselves back.",
    accept: "Sit them out",
  ) {
    await Server.players.sit_out(game_id, player.id)
  }
}

action hand_over(game_id: Text, player: Player) {
  skip if running

  if await dialog.confirm(
    "Make {player.name} the host?",
    detail: "They'll deal and rule on spellings, and you'll play on.",
    accept: "Hand over",
  ) {
    await Server.players.hand_over(game_id, player.id)
  }
}

action remove(game_id: Text, player: Player) {
  skip if running

  if await dialog.confirm(
    "Remove {player.name}?",
    detail: "The invitation code will change, so that they can't come back with it.",
    accept: "Remove",
    is_destructive: true,
  ) {
    await Server.players.remove(game_id, player.id)
  }
}
