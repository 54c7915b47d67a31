// A game's main screen, which has its latest round and what comes next.
import ../../share/limits { max_rounds }
import ../../src/overview
import ../../src/puzzles
import ../../src/rounds
import ./final_card { FinalCard }
import ./game_layout { GameLayout }
import ./how_to_play { HowToPlay }
import ./next_round { NextRound, NoMoreRounds }
import ./repeat_notice { RepeatNotice }
import ./round_card { RoundCard }

view PlayScreen(game_id: Text) at "/games/{game_id}" in GameLayout {
  live game = await Server.overview.of_game(game_id)
  live latest = await Server.rounds.latest(game_id)
  live repeated = await Server.puzzles.repeated_round(game_id)

  if @game.is_over {
    <FinalCard game={@game}/>
  } else if not @game.is_mid_round {
    if @repeated is some(number) {
      <RepeatNotice game_id={game_id} number={number} has_link/>
    }
    if @game.rounds_dealt < max_rounds { <NextRound game={@game}/> } else { <NoMoreRounds/> }
  }
  if @latest is some(round) {
    <RoundCard round={round} is_hosting={@game.is_host and not @game.is_over} key={round.number}/>
  } else if not @game.is_over {
    <HowToPlay/>
  }
}
