// The ways out of a game. A guest can leave it, and its host can end it.
import icons { Icon }
import router
import widgets/dialog
import ../../src/games
import ../../src/players

pub view LeaveButton(game_id: Text) {
  <button class="ghost small" on.click={await leave(game_id)}>
    <Icon name={icons.door_open}/>
    "Leave the game"
  </button>
}

fn leave(game_id: Text) {
  if await dialog.confirm(
    "Leave this game?",
    detail: "If you join again, you'll get your points back.",
    accept: "Leave",
    is_destructive: true,
  ) {
    await Server.players.leave(game_id)
    router.push("/")
  }
}

pub view EndButton(game_id: Text) {
  <button class="ghost small" on.click={await end_game(game_id)}>
    <Icon name={icons.flag}/>
    "End the game"
  </button>
}

fn end_game(game_id: Text) {
  if await dialog.confirm(
    "End this game?",
    detail: "The scores become final, and no more rounds can be played.",
    accept: "End it",
    is_destructive: true,
  ) {
    await Server.games.end(game_id)
  }
}
