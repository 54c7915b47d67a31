// What the game is waiting for between rounds, and the host's button that deals the next.
import icons { Icon }
import ../../share/limits { max_rounds, min_players }
import ../../src/dealing
import ../../src/overview { Overview }
import ./invite_card { copy_link }
import ./own_row { own_row }

pub view NextRound(game: Overview) {
  live number = game.rounds_dealt + 1
  live in_count = game.players.count(it => not it.is_sitting_out)
  live needed = min_players - @in_count
  live can_deal = game.is_host and @needed <= 0 and game.next_setter is not none

  <section class="card next-round" aria-label="Next round">
    <div>
      <p class="eyebrow">"Next: round {@number}"</p>
      <p role="status">
        if @needed > 0 and @in_count < game.players.size {
          "A round needs {min_players} players who are in. Waiting for {@needed} more to come back or join."
        } else if @needed > 0 {
          "A round needs {min_players} players. Invite {@needed} more."
        } else if game.next_setter is some(setter) {
          "{setter}'s puzzle is up."
          if not game.is_host { " Waiting for {game.host} to deal." }
        } else if game.players.any(it => it.has_puzzle) {
          "Waiting for someone who is in to write a puzzle."
        } else {
          "Waiting for someone to write a puzzle."
        }
      </p>
    </div>
    if @needed > 0 {
      <button class="primary" on.click={await copy_link(game.code)}>
        <Icon name={icons.link}/>"Copy an invitation"
      </button>
    }
    if not own_row(game).has_puzzle {
      <a
        class="button"
        class.primary={@needed <= 0 and not @can_deal}
        href="/games/{game.id}/puzzle"
      >
        <Icon name={icons.pencil}/>
        "Write your puzzle"
      </a>
    }
    if @can_deal {
      <button class="primary" on.click={await Server.dealing.deal(game.id, @number)}>
        "Deal round {@number}"
      </button>
    }
  </section>
}

pub view NoMoreRounds() {
  <section class="card next-round" aria-label="Next round">
    <div>
      <p class="eyebrow">"That was the last round"</p>
      <p role="status">"A game can have at most {max_rounds} rounds. Start another to play on."</p>
    </div>
  </section>
}
