import browser
import icons { Icon }
import widgets/dialog
import widgets/toasts
import ../../src/overview { Overview }
import ../../src/players

pub view InviteCard(game: Overview) {
  <section class="card stack invite" aria-label="Invite friends">
    <h2>"Invite friends"</h2>
    <p class="invite-code">{game.code}</p>
    <button on.click={await copy_link(game.code)}><Icon name={icons.link}/>"Copy the link"</button>
    if game.is_host { <ChangeCodeButton game_id={game.id}/> }
  </section>
}

view ChangeCodeButton(game_id: Text) {
  <button class="ghost small" on.click={await change_code(game_id)}>
    <Icon name={icons.refresh_cw}/>
    "Change the code"
  </button>
}

fn change_code(game_id: Text) {
  if await dialog.confirm(
    "Change the code?",
    detail: "The old code and its link will stop working. Everyone who has joined stays in.",
    accept: "Change it",
    is_destructive: true,
  ) {
    await Server.players.change_code(game_id)
  }
}

pub fn copy_link(code: Text) {
  link: Text = "{window.origin}/join/{code}"
  if await Clipboard.write(link) {
    toasts.show("The link is copied. Send it to your friends.", kind: :success)
  } else {
    toasts.show("This browser wouldn't copy it. The link is {link}", duration: 0s)
  }
}
