// Starts the server, which embeds the built page. Its settings are HOST, PORT, HOSTS, DATA,
// STET_BEHIND_PROXY, ADMIN_EMAIL, ADMIN_PASSWORD and those in mail_settings.stet.

import cores
import settings
import system
import server/backend
import server/built_page
import server/compression
import server/config
import server/earlier_pages
import server/http
import server/private_rows
import server/saved_state
import ./access
import ./account
import ./dealing
import ./game_names
import ./moves
import ./people
import ./privacy
import ./puzzles
import ./round
import ./routes
import ./state { database }
import ./upgrades
import ./word_ideas

// Only these can look inside a private row.
claim never uses private_rows.read_as except [
  access.own_puzzle,
  access.deal_puzzle,
  access.saved_round,
  state.State.rules,
]

// No export can look at a round as another player would.
claim never uses round.Round.seen_by except [access.sight]
claim never uses round.Round.word_for except [access.sight, access.seen_words]

// So a query only learns of a round through a Sight or a part of one, which keep its secrets.
claim never uses access.saved_round except [
  access.sight,
  access.seen_words,
  access.progress,
  moves.guess,
  moves.pass,
  moves.rule_on,
  moves.skip,
  moves.call_off,
  moves.move_on,
]

// Nothing else asks whether a word is used, so a deal can't be held up by one.
claim never uses access.seen_words except [
  puzzles.write,
  puzzles.revise,
  puzzles.repeated_round,
  word_ideas.unused,
]

claim never uses access.deal_puzzle except [dealing.deal]
claim never uses access.seat_for_upgrade except [upgrades.name_everyone]

// A game shows the names that people have in it, since two accounts may have the same one.
claim never uses account.name_of except [account.my_name, game_names.give, people.list]

fn main() {
  system.private_file_modes()  // so that this machine's other users can't read what it saves
  host = settings.host("HOST") else "127.0.0.1"
  port = settings.port("PORT") else 8080
  routes.config().validate(host)  // so that a bad setting stops it before it upgrades the data
  var page = built_page.load()
  with saved_state.Store = database.open(state.store_options) {
    // After a deploy, a returning visitor then downloads only what has changed in the scripts.
    earlier_pages.remember(edit page, database.upload_folder().path)
    people.add_first_admin()
    upgrades.name_everyone()

    // Up to four cores serve requests. They share what's provided above, and each has its own
    // copy of anything that's created inside this call (stet doc SERVICE.cores).
    cores.each(config.core_count(port), _ => {
      http.serve(
        host,
        port,
        routes.config(),
        routes.identify,
        backend.error_response,
        store: database.upkeep(),
        router => {
          routes.add(edit router)

          router.public_page("GET /*", page)
          router.health("/healthz", () => true)
        },
        order: compression.Gzipped(),
      )
    })
  }
}
