import server/access_test { Customer }
import server/scenarios { TestClient, anonymous, wait }
import server/two_worlds
import ./account { joined, signed_in }
import ./dealing
import ./games
import ./hosting
import ./main { play }
import ./moves
import ./party { gathered, id_in_game, seated }
import ./people { invited }
import ./players
import ./puzzle { PuzzleText }
import ./puzzles
import ./sample_puzzles { piano }

// This fails if a user can see or change what's another's, or use what's only for staff. It finds
// each export by itself, and what's meant to be shared is listed here.
test "each route keeps users apart" with scenarios {
  set_time_limit(5m)
  access_test.run(play, set_up_users, [
    :shared("/_calls/account/join"),
    :shared("/_calls/reset/*"),

    // A code works for whoever has it.
    :shared("/_calls/players/invitation"),
    :shared("/_calls/players/join"),
  ])
}

// The test above lets a `:shared` route send anything. This one plays a scene twice, changing only
// a secret, and fails if any route then sends an outsider something different. Copy it for each
// thing that your app hides, such as a private title or a bid.
test "only staff can tell what a member's email address is" with scenarios {
  set_time_limit(5m)
  two_worlds.run(play, worlds => {
    (admin, (bo, _)) = (signed_in("admin"), invited("bo"))
    _ = worlds.secretly_either(
      owner: admin,
      outsiders: [bo, anonymous()],
      () => admin.post_call(Server.people.invite("Ann", "ann@example.com", :member)),
      () => admin.post_call(Server.people.invite("Ann", "amy@example.com", :member)),
    )
  })
}

// The first test lets staff see anything, so this one has them look at a game. The last guess
// decides who scores, and by then nothing is hidden from the players.
test "neither staff nor someone with the code can tell how a round went" with scenarios {
  set_time_limit(5m)

  // Whoever joins is a player, and may see it all.
  two_worlds.run(play, except: ["POST /_calls/players/join"], worlds => {
    party = gathered()
    (clerk, _) = invited("clerk", :staff)
    party.deal_piano()
    party.all_guess(:first, ["harp", "kite", "car"])
    party.all_guess(:second, ["piano", "organ"])
    outsiders = [signed_in("admin"), clerk, joined("Mal")]
    _ = worlds.secretly_either(
      owner: party.cy,
      outsiders: outsiders,
      () => party.cy.post_call(Server.moves.guess(party.id, 1, :second, "piano")),
      () => party.cy.post_call(Server.moves.guess(party.id, 1, :second, "tuba")),
    )

    // The test can't make these up, since they name the puzzle.
    for outsider in outsiders {
      _ = outsider.post_call(Server.puzzles.revise(party.id, calls.Edit.of(piano, piano)))
      _ = outsider.post_call(Server.puzzles.take_back(party.id, calls.Seen.of(piano)))
    }
  })
}

// List what a lower role may use after `except`, so that a route that's added later is refused too.
const only_for_admins = """
  /_calls/people/* except /_calls/people/list /_calls/people/invite /_calls/people/withdraw
  /_calls/people/set_disabled
  """

// This is called for each of two users, on one server. If the test can't make an export work, it
// prints a line to add here, and a release waits for that.
fn set_up_users(name: Str) -> Customer {
  (user, signed_out, admin) = (joined(name), joined("old-{name}"), signed_in("admin"))
  expect signed_out.post("/_calls/sign_out", "").status() == 204
  ((clerk, _), (leaver, leaver_id)) =
    (invited("clerk-{name}", :staff), invited("left-{name}", :staff))
  friend = host_a_game(user, name)
  Customer {
    people: [user, friend],
    staff: [copy admin, copy clerk],  // They may see every user's data.
    staff_only: ["/_calls/people/*"],
    refused: [(signed_out, "/_calls/account/my_name"), (clerk, only_for_admins)],
    leavers: [(leaver, admin.new_call(Server.people.set_disabled(leaver_id, true)))],
  }
}

// The test can't find its own way to a round, which takes four players. This returns the one who
// leaves, since a host can't.
fn host_a_game(host: TestClient, name: Str) -> TestClient {
  id = host.send(Server.games.start("{name}'s game"))
  friends = ["a", "b", "c"].map(letter => seated("{letter}-{name}", host, id))
  typed = PuzzleText {
    word: "word-{name}",
    red: "red-{name}",
    gold: "gold-{name}",
    blue: "blue-{name}",
  }

  friends[0].send(Server.puzzles.write(id, typed))
  host.send(Server.dealing.deal(id, 1))
  host.send(Server.moves.call_off(id, 1))

  friends[0].send(Server.puzzles.write(id, PuzzleText { ..typed, word: "two-{name}" }))
  host.send(Server.dealing.deal(id, 2))
  for guesser in [copy host] + friends[1..] { guesser.send(Server.moves.pass(id, 2, :first)) }
  for guesser in [copy host, copy friends[1]] {
    guesser.send(Server.moves.guess(id, 2, :second, "guess-{name}"))
  }

  host.send(Server.moves.skip(id, 2, :second, id_in_game("c-{name}", host, id)))
  host.send(Server.moves.rule_on(id, 2, "guess-{name}", true))

  host.send(Server.games.set_clock(id, :one_minute))
  friends[0].send(Server.puzzles.write(id, PuzzleText { ..typed, word: "three-{name}" }))
  host.send(Server.dealing.deal(id, 3))
  host.send(Server.puzzles.write(id, PuzzleText { ..typed, word: "three-{name}" }))
  for guesser in [copy host] + friends[1..] { guesser.send(Server.moves.pass(id, 3, :first)) }
  friends[2].send(Server.hosting.ask(id))
  wait(5m)
  host.send(Server.moves.move_on(id, 3, :second))
  host_id = id_in_game(name, host, id)
  friends[2].send(Server.hosting.take_over(id))
  friends[2].send(Server.players.hand_over(id, host_id))
  host.send(Server.players.sit_out(id, host_id))
  friends[2].send(Server.players.leave(id))
  copy friends[2]
}
