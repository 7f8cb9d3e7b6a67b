// The time that's left until a deadline, by the server's clock.
import tab
import ../../src/games

// How far the server's clock is ahead of this device's.
var server_lead = 0s

pub view Countdown(deadline: Moment) {
  var now = Clock.now()

  task compare_clocks {
    run while tab.visible

    loop {
      // In an outage the last comparison stands, and the page already says that it's out of date.
      answer: Moment? = await Server.games.server_time() catch _ { none }
      if answer is some(server_time) { @server_lead = server_time - Clock.now() }
      await sleep(30s)
    }
  }

  task tick {
    restart on deadline

    loop {
      @now = Clock.now()
      await sleep(1s)
    }
  }

  <time role="timer">"{time_left(deadline - (@now + @server_lead))} left"</time>
}

fn time_left(left: Duration) -> Text {
  seconds = max(0, left.ms() / 1000)
  hours = (seconds + 1800) / 3600
  if seconds >= 3600 { return hours.with_noun("hour", "hours") }
  "{seconds / 60}:{(seconds % 60).zero_pad(2)}"
}

expect [72h - 1s, 61m, 65s, -5s].map(time_left) == ["72 hours", "1 hour", "1:05", "0:00"]
