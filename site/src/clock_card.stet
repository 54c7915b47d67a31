// The time that a game allows for each guess, which its host can change.
import icons { Icon }
import widgets/menus
import ../../share/guess_time { GuessTime }
import ../../src/games
import ../../src/overview { Overview }

pub view ClockCard(game: Overview) {
  <section class="card stack" aria-label="Time for each guess">
    <h2>"Time for each guess"</h2>
    <p class="guess-time">{game.guess_time.label}</p>
    if game.is_mid_round {
      <small class="muted">"A round keeps the clock that it was dealt with."</small>
    }
    if game.is_host {
      <menus.Menu class="ghost small">
        view label() {
          <Icon name={icons.timer}/>
          "Set the clock"
        }
        for choice in GuessTime.all {
          <menus.RadioItem
            checked={choice == game.guess_time}
            on.click={await Server.games.set_clock(game.id, choice)}
          >
            {choice.label}
          </menus.RadioItem>
        }
      </menus.Menu>
    }
  </section>
}
