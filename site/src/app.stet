// The page. Each screen is a view with an address. To add one, write it in a file of its own and
// import that file here.
import calls { CallError }
import site
import widgets/dialog
import ../../src/moves
import ../../src/round { Attempt }
import ./layout { Layout }
import ./account_screen
import ./home_screen
import ./how_to_play
import ./join_screen
import ./people_screen
import ./play_screen
import ./puzzle_screen
import ./reset_screens
import ./rings { RingsIcon }
import ./scores_screen
import ./welcome { Welcome }

// A half-written puzzle is a secret, so it isn't left on a device for the next person.
const config = site.Config { erase_unsent_at_sign_out: true }

// A pass can't be undone, so the page only sends one after a yes to a question about that guess.
claim before Server.moves.pass(_, _, attempt) {
  any dialog.confirm(title: question) returned is_yes { is_yes and asks_about(question, attempt) }
}

spec fn asks_about(question: Str, attempt: Attempt) -> Bool {
  question == "Pass on your {attempt.name} guess?"
}

// This takes a screen's place if there's no such address, or if a query that the screen awaits is
// refused.
view ErrorPage(error: CallError) at else in Layout {
  // If a session has just ended, the layout is already offering a sign-in.
  if error.kind is :signed_out and not Server.session_ended {
    <Welcome/>
  } else {
    <main class="flow narrow">
      <div class="card stack spotlight">
        <RingsIcon missing={:blue}/>
        <h1>{error.message}</h1>
        <a class="button" href="/">"Go to your games"</a>
      </div>
    </main>
  }
}
