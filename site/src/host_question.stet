// Asking whether the host is there, answering, and taking over if no answer comes.
import icons { Icon }
import ../../src/hosting
import ../../src/overview { Overview }
import ./countdown { Countdown }

pub const question = "Is the host there?"

pub view AskButton(game_id: Text) {
  <button class="ghost small" on.click={await Server.hosting.ask(game_id)}>
    <Icon name={icons.bell_ring}/>
    {question}
  </button>
}

pub view QuestionNotice(game: Overview, takeover_at: Moment) {
  <div class="alert warning game-notice">
    <p role="status">
      <strong>"{question} "</strong>
      if game.is_host {
        "Unless you answer in time, another player can take over."
      } else {
        "Unless {game.host} answers in time, any other player can take over."
      }
    </p>
    <Countdown ends_at={takeover_at}>
      if not game.is_host {
        <button class="primary" on.click={await Server.hosting.take_over(game.id)}>
          "Take over"
        </button>
      }
    </Countdown>
    if game.is_host {
      <button class="primary" on.click={await Server.hosting.answer(game.id)}>"I'm here"</button>
    }
  </div>
}
