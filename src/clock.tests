// The time for each guess.
import test_tabs { css }
import server/scenarios
import ../share/guess_time { GuessTime }
import ./dealing
import ./games
import ./main { play }
import ./moves
import ./party { gathered }
import ./puzzle { piano }
import ./puzzles
import ./rounds { settle, tab_of }

with scenarios, test_tabs

expect GuessTime.all.filter_map(it => it.length) == [1m, 2m, 5m, 1h, 24h]

test "the host sets the clock, everyone sees it, and a round keeps the one it was dealt with" {
  play(() => {
    party = gathered()
    (host, bo) = (tab_of(party.ann, party), tab_of(party.bo, party))
    expect bo.texts(css(".guess-time")) == ["No clock"] and not bo.is_visible("Set the clock")
    expect party.bo.send(Server.games.set_clock(party.id, :one_minute)) fails e
      and e.kind is :forbidden

    host.click("Set the clock")
    expect host.texts(css("[role=menuitemradio]"))
      == ["No clock", "1 minute", "2 minutes", "5 minutes", "1 hour", "24 hours"]
    host.click("1 hour")
    settle()
    expect bo.texts(css(".guess-time")) == ["1 hour"]

    party.deal_piano()
    party.ann.send(Server.games.set_clock(party.id, :no_clock))
    party.all_guess(:first, ["harp", "kite"])
    expect party.round_for(party.bo).ends_at is some(at) and 59m < at - Clock.now() <= 1h
    party.ann.send(Server.moves.call_off(party.id, 1))
    expect party.round_for(party.bo).ends_at is none

    party.di.send(Server.puzzles.write(party.id, piano))
    party.ann.send(Server.dealing.deal(party.id, 2))
    expect party.round_for(party.bo).ends_at is none
  })
}
