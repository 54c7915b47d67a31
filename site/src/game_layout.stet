// What goes around each of a game's screens: its name, and a column with its players.
import icons { Icon }
import router
import tab
import ../../src/overview
import ./clock_card { ClockCard }
import ./duty_text
import ./host_question { QuestionNotice }
import ./invite_card { InviteCard }
import ./layout { Shell }
import ./own_row { own_row }
import ./player_list { PlayerList }
import ./puzzle_drafts
import ./sitting_out { SittingOutNotice }

pub view GameLayout(game_id: Text, children: view()) at "/games/{game_id}" in Shell {
  live game = await Server.overview.of_game(game_id)
  live me = own_row(@game)
  live section = router.segments().get(2)
  live alert = if @game.is_host and @game.takeover_at is not none {
    "{host_question.question} · "
  } else if @game.duty is some(duty) {
    "{duty_text.describe(duty)} · "
  } else {
    ""
  }

  // A hidden tab stops following changes, and its title should still say when it's your move.
  task keep_title_fresh {
    run while not tab.visible

    loop {
      await sleep(30s)
      Server.refresh()
    }
  }

  <title>"{@alert}{@game.title}"</title>
  <puzzle_drafts.DiscardOutdated game_id={game_id} has_puzzle={@me.has_puzzle}/>
  <main class="flow game">
    <header>
      <h1>{@game.title}</h1>
      <nav class="game-nav" aria-label="This game">
        <a href="/games/{game_id}" aria-current={if @section is none { "page" }}>
          <Icon name={icons.play}/>"Play"
        </a>
        if not @game.is_over {
          <a href="/games/{game_id}/puzzle" aria-current={if @section == "puzzle" { "page" }}>
            <Icon name={icons.pencil}/>"My puzzle"
          </a>
        }
        <a
          href="/games/{game_id}/scores"
          aria-current={if @section == "scores" or @section == "rounds" { "page" }}
        >
          <Icon name={icons.trophy}/>"Scores"
        </a>
      </nav>
    </header>
    if @game.takeover_at is some(due) { <QuestionNotice game={@game} takeover_at={due}/> }
    if not @game.is_over and @me.is_sitting_out {
      <SittingOutNotice game_id={game_id}/>
    }
    if @section is not none and @game.duty is some(duty) {
      <p class="alert primary" role="status">
        <span>"{duty_text.describe(duty)}. " <a href="/games/{game_id}">"Go to the round"</a></span>
      </p>
    }
    <div class="game-columns">
      <div class="stack game-screen">children()</div>
      <aside class="stack">
        <PlayerList game={@game}/>
        if not @game.is_over {
          <ClockCard game={@game}/>
          <InviteCard game={@game}/>
        }
      </aside>
    </div>
  </main>
}
