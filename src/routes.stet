// The server's routes.
import server/backend
import server/http
import ./account
import ./account_mail
import ./dealing
import ./games
import ./hosting
import ./moves
import ./overview
import ./people
import ./players
import ./puzzles
import ./reset
import ./rounds
import ./server_time
import ./state { database }
import ./word_ideas

// To keep one user from filling the server, add `calls_per_tenant` (`stet doc OVERLOAD`).
pub fn config() -> http.Config {
  http.Config {
    // Every game waits while a change reads its text. The largest fair call has two long passwords.
    max_body: 65_536,
    logged_params: ["id"],  // The log shows each mutation's id, so it mustn't be a secret.
  }
}

// A file's add_routes serves its queries and mutations.
pub fn add(edit router: backend.Router) {
  account.add_routes(edit router)
  dealing.add_routes(edit router)
  games.add_routes(edit router)
  hosting.add_routes(edit router)
  moves.add_routes(edit router)
  overview.add_routes(edit router)
  people.add_routes(edit router)
  players.add_routes(edit router)
  puzzles.add_routes(edit router)
  reset.add_routes(edit router)
  rounds.add_routes(edit router)
  server_time.add_routes(edit router)
  word_ideas.add_routes(edit router)
  backend.add_sign_out(edit router, database)
  router.background(() => account_mail.send_codes(database))
  router.background(() => account_mail.send_links(database))
}

// Says who sent each request.
pub fn identify(request: backend.Credentials) -> backend.Identity {
  backend.identify(request, database.members())
}
