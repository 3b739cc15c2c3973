// The server's time on this device, for reading the race clock and for seeing a race fall due.
import tab
import ../../share/timing { Tenths }
import ../../src/race_clock
import ./own_clock { own_clock }

// `zero` is when the first boat leaves, by the server's clock.
pub helper race_timer(zero: Moment) {
  // A finish is saved from this, so it shows nothing until the server has answered, and goes on
  // asking.
  live server = server_clock(tick_every: 100ms, keeps_asking: true, until: none)

  // The tenths of a second on the race clock, which are negative in the countdown.
  pub live tenths: Int? = if @server.is_set { tenths_since(zero, @server.now) } else { none }

  // The reading at this very moment, for a finish.
  pub fn read() -> Tenths? { Tenths.of(tenths_since(zero, try @server.take_time())) }
}

// `at` is by the server's clock.
pub helper deadline(at: Moment) {
  // The server refuses what comes too late anyway. So this doesn't ask again, and with no answer
  // the device's own clock has to do.
  live server = server_clock(tick_every: 1s, keeps_asking: false, until: at)

  pub live has_passed = at <= @server.now
}

fn tenths_since(zero: Moment, now: Moment) -> Int { (now - zero).ms().floor_div(100) }

// A time that was taken for a finish, and this device's steady clock at the same moment.
data Floor { at: Moment, steady: MonotonicTime }

// This asks the server at the start, when the page comes into view or leaves it, and after a jump.
// If it `keeps_asking`, it also tries again after a failure, and checks its answer now and then.
// Its last tick is exactly at `until`.
helper server_clock(tick_every: Duration, keeps_asking: Bool, until: Moment?) {
  live own = own_clock()
  var skew: Duration? = none
  var floor: Floor? = none

  // As of the last tick. It's the device's own time unless the clock `is_set`.
  pub var now = Clock.now()
  pub live is_set = @skew is not none

  // The skew can step back, which would put a later boat ahead, so this also sets a floor.
  pub fn take_time() -> Moment? {
    if @skew is none { return none }
    at = estimate()
    @floor = Floor { at, steady: Clock.monotonic() }
    at
  }

  fn estimate() -> Moment {
    by_skew = @own.now() + (@skew else 0s)
    last = @floor else return by_skew
    max(by_skew, last.at + (Clock.monotonic() - last.steady))
  }

  // One long sleep until then wouldn't count the time that a phone spends asleep itself.
  task tick {
    restart on until, @skew

    loop {
      @own.look_for_jump()
      @now = estimate()
      left = if until is some(end) { end - @now } else { tick_every }
      if left <= 0s { return }
      await sleep(min(left, tick_every))
    }
  }

  // Only the server can tell a sleep from a jump of the date, so it's asked at once after either.
  task keep_in_step {
    restart on tab.visible, @own.date_lead

    loop {
      asked_at = @own.now()
      answer = await Server.race_clock.server_time() catch _ {
        if not keeps_asking { return }
        await sleep(2s)
        continue
      }

      @skew = corrected(@skew else 0s, asked_at, answer, @own.now())
      @now = estimate()
      if not keeps_asking { return }
      await sleep(20s)
    }
  }
}

// `skew` is how far the server's clock is ahead of this one. The server read its own at some point
// between the question and the reply, so the skew only moves as far as that requires. A slow reply
// then can't jolt the clock between two finishes.
fn corrected(skew: Duration, asked_at: Moment, answer: Moment, heard_at: Moment) -> Duration {
  min(max(skew, answer - heard_at), answer - asked_at)
}

test "a right clock is left alone, and a wrong one is brought within the round trip" {
  (asked_at, heard_at) = (Moment.epoch(), Moment.epoch() + 4s)
  expect corrected(0s, asked_at, asked_at + 3s, heard_at) == 0s
  expect corrected(0s, asked_at, asked_at + 63s, heard_at) == 59s
  expect corrected(0s, asked_at, asked_at - 57s, heard_at) == -57s
  expect corrected(60s, asked_at, asked_at + 63s, heard_at) == 60s
}
