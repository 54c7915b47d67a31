// The time that's left until a moment, by the server's clock.
import tab
import ../../src/server_time

// Its children are drawn once the time is up.
pub view Countdown(ends_at: Moment, children: view()) {
  // How far the server's clock is ahead of this device's. The reply takes a moment to come, so this
  // errs toward leaving time, and nobody is offered a button that the server would refuse.
  var lead: Duration? = none
  var now: Moment? = none
  live left = @now.map(it => ends_at - it)

  task follow_server {
    run while tab.visible

    loop {
      server_now = await Server.server_time.read() catch _ {
        await sleep(2s)  // The page's other queries tell the player what's wrong.
        continue
      }

      @lead = server_now - Clock.now()
      await sleep(30s)
    }
  }

  task tick {
    run while tab.visible
    restart on @lead, ends_at

    ahead = @lead else return
    loop {
      server_now = Clock.now() + ahead
      @now = server_now
      remaining = ends_at - server_now
      if remaining <= 0s { return }
      await sleep(remaining - (remaining.round_up(1s) - 1s))  // until the next whole second
    }
  }

  if @left is some(remaining) {
    <span class="countdown" role="timer">
      if remaining > 0s { "{as_clock(remaining)} left" } else { "Time is up" }
    </span>
    if remaining <= 0s { children() }
  }
}

// This rounds up, so it never shows 0:00 while there's time.
fn as_clock(time: Duration) -> Text {
  total = time.round_up(1s).seconds()
  (hours, minutes, seconds) = (total / 3600, total / 60 % 60, total % 60)
  if hours == 0 { return "{minutes}:{seconds.zero_pad(2)}" }
  "{hours}:{minutes.zero_pad(2)}:{seconds.zero_pad(2)}"
}

expect [1ms, 59s + 1ms, 5m, 1h - 1s, 1h, 24h - 1s].map(as_clock)
  == ["0:01", "1:00", "5:00", "59:59", "1:00:00", "23:59:59"]
