// What a visitor sees at any address until they sign in.
import router
import ./how_to_play { Example }
import ./sign_in { SignInForm }

pub view Welcome() {
  <main class="flow welcome">
    <hgroup>
      <h1>"Only All Three"</h1>
      <p>
        "A clue game for friends. Write three clues that name your word together, while any two of them lead people astray."
      </p>
    </hgroup>
    if router.segments().first() == "join" {
      <p class="alert primary">
        "You've been invited to a game. Sign in or create an account to join it."
      </p>
    }
    <div class="halves">
      <SignInForm/>
      <Example/>
    </div>
  </main>
}
