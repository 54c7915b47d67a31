// The time for each guess.
import test_tabs { BrowserTab, css }
import server/scenarios { move_clock, wait }
import ../share/guess_time { GuessTime }
import ./games
import ./main { play }
import ./moves
import ./party { gathered }
import ./sample_puzzles { leaf }
import ./screens { countdowns, settle, tab_of }

with scenarios, test_tabs

expect GuessTime.all.filter_map(it => it.length) == [1m, 2m, 5m, 1h, 24h]

test "the host sets the clock, everyone sees it, and a round keeps the one it was dealt with" {
  play(() => {
    party = gathered()
    (host, bo) = (tab_of(party.ann, party), tab_of(party.bo, party))
    expect bo.texts(css(".guess-time")) == ["No clock"] and not bo.is_visible("Set the clock")
    expect party.bo.send(Server.games.set_clock(party.id, :one_minute)) fails e
      and e.kind is :forbidden

    host.click("Set the clock")
    expect host.texts(css("[role=menuitemradio]"))
      == ["No clock", "1 minute", "2 minutes", "5 minutes", "1 hour", "24 hours"]
    host.click("1 hour")
    settle()
    expect bo.texts(css(".guess-time")) == ["1 hour"]

    party.deal_piano()
    party.ann.send(Server.games.set_clock(party.id, :no_clock))
    party.all_guess(:first, ["harp", "kite"])
    expect party.round_for(party.bo).ends_at is some(at) and 59m < at - Clock.now() <= 1h
    party.ann.send(Server.moves.call_off(party.id, 1))
    expect party.round_for(party.bo).ends_at is none

    party.deal(party.di, leaf)
    expect party.round_for(party.bo).ends_at is none
  })
}

test "everyone sees each guess's time counting down, even if their device's clock is wrong" {
  device_lag = each(0s, 3h, -3h)
  play(() => {
    party = gathered()
    move_clock(device_lag)
    party.ann.send(Server.games.set_clock(party.id, :two_minutes))
    party.deal_piano()
    (setter, bo) = (tab_of(party.di, party), tab_of(party.bo, party))
    wait(45s)
    expect countdowns(setter) == ["1:15 left"] and countdowns(bo) == ["1:15 left"]
    wait(74s)
    expect countdowns(bo) == ["0:01 left"]
    wait(1s)
    expect countdowns(bo) == ["Time is up"]

    wait(1m)
    party.all_guess(:first, ["harp", "kite", "car"])
    settle()
    expect bo.texts(css(".round-clock")) == ["Second guesses 1:58 left"]
    party.all_guess(:second, ["piano", "paino", "organ"])
    settle()
    expect bo.is_visible("That's close…") and countdowns(bo).is_empty()
  })
}

test "the countdown goes on through an outage, and follows the server's clock if that's reset" {
  play(() => {
    party = gathered()
    party.ann.send(Server.games.set_clock(party.id, :one_hour))
    party.deal_piano()
    tab = tab_of(party.bo, party)
    settle()
    tab.set_network(:offline)
    wait(58s)
    expect countdowns(tab) == ["59:00 left"]
    tab.set_network(:ok)
    move_clock(10m)
    wait(1m)
    expect countdowns(tab) == ["48:00 left"]
  })
}
