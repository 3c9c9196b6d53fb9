// The time that's left for a turn.
import ../../src/turn_clock

pub view Countdown(deadline: Moment) {
  var now: Moment? = none

  task tick {
    restart on deadline

    // If the server can't be reached, the page already says so, and this device's clock will do.
    server_time = await Server.turn_clock.time() catch _ { Clock.now() }
    skew = server_time - Clock.now()
    loop {
      @now = Clock.now() + skew
      await sleep(1s)
    }
  }

  if @now is some(now) {
    left = deadline - now
    <span role="timer" class="badge number" class.danger={left <= 10s}>{clock_face(left)}</span>
  }
}

fn clock_face(left: Duration) -> Text {
  seconds = max(0, left.ms().ceil_div(1000))
  minutes = seconds / 60
  if minutes < 60 { return "{minutes}:{(seconds % 60).zero_pad(2)}" }
  "{minutes / 60} h {minutes % 60} min"
}

expect clock_face(-3s) == "0:00"
expect clock_face(64.2s) == "1:05"
expect clock_face(23h + 5m) == "23 h 5 min"
