// What the other players can do about a host who has gone.
import calls
import server/backend { Now, User }
import ./access
import ./game { Game }
import ./state { State }

// A question that stands keeps the wait that it was asked with.
export mutation ask(user: User, now: Now, edit db: State, game_id: Text) {
  game = access.guest_seat(db, user, game_id).game
  if game.takeover_at is not none { return }
  wait = max(game.guess_time.length else 24h, 5m)
  db.games.put(game_id, Game { ..game, takeover_at: now + wait })
}

export mutation answer(user: User, edit db: State, game_id: Text) {
  host = access.host_seat(db, user, game_id)
  db.games.put(game_id, Game { ..host.game, takeover_at: none })
}

export mutation take_over(user: User, now: Now, edit db: State, game_id: Text) {
  game = access.guest_seat(db, user, game_id).game
  takeover_at = game.takeover_at
    else fail calls.invalid("Nobody is waiting for the host now. Ask if they're there first.")
  if now < takeover_at { fail calls.invalid("The host still has time to answer.") }
  db.games.put(game_id, Game {
    ..game.with_sitting_out([copy game.host_id]),
    host_id: user.id,
    takeover_at: none,
  })
}
