import browser
import icons { Icon }
import widgets/toasts

pub view InviteCard(code: Text) {
  <section class="card stack invite" aria-label="Invite friends">
    <h2>"Invite friends"</h2>
    <p class="invite-code">{code}</p>
    <button on.click={await copy_link(code)}><Icon name={icons.link}/>"Copy the link"</button>
  </section>
}

pub fn copy_link(code: Text) {
  link: Text = "{window.origin}/join/{code}"
  if await Clipboard.write(link) {
    toasts.show("The link is copied. Send it to your friends.", kind: :success)
  } else {
    toasts.show("This browser wouldn't copy it. The link is {link}", duration: 0s)
  }
}
