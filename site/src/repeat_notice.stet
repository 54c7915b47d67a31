// Tells a player that a round has had the word of their waiting puzzle.

pub view RepeatNotice(game_id: Text, number: Int, has_link: Bool = false) {
  <div class="alert warning game-notice">
    <p role="status">"Your word was the word in round {number}."</p>
    if has_link {
      <a class="button" href="/games/{game_id}/puzzle">"Edit your puzzle"</a>
    }
  </div>
}
