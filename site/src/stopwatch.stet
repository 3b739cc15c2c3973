// Reads the race clock on this device, and watches for a race to fall due.
import tab
import ../../share/timing { Tenths }
import ../../src/race_clock
import ./own_clock { own_clock }

// The server's time, and this device's steady clock at the same moment.
data Reading { at: Moment, steady: MonotonicTime }

// `zero` is when the first boat leaves, by the server's clock.
pub helper stopwatch(zero: Moment) {
  live own = own_clock()
  var skew: Duration? = none
  var last_read: Reading? = none
  var now: Moment? = none

  // The tenths of a second on the race clock, which are negative in the countdown. It's none until
  // the server has told the time.
  pub live tenths: Int? = @now.map(it => tenths_since(zero, it))

  // The reading at this very moment, for a finish.
  pub fn read() -> Tenths? {
    at = try server_now()
    @last_read = Reading { at, steady: Clock.monotonic() }
    Tenths.of(tenths_since(zero, at))
  }

  // The skew can step back, which would put a later boat ahead, so the last reading sets a floor.
  fn server_now() -> Moment? {
    estimate = @own.now() + try @skew
    last = @last_read else return estimate
    max(estimate, last.at + (Clock.monotonic() - last.steady))
  }

  task tick {
    loop {
      await sleep(100ms)
      @own.look_for_jump()
      @now = server_now()
    }
  }

  // Only the server can tell a sleep from a jump of the date, so it's asked at once after either.
  task keep_in_step {
    restart on tab.visible, @own.date_lead

    loop {
      asked_at = @own.now()
      answer = await Server.race_clock.server_time() catch _ {
        await sleep(2s)
        continue
      }

      @skew = corrected(@skew else 0s, asked_at, answer, @own.now())
      @now = server_now()
      await sleep(20s)
    }
  }
}

// `at` is by the server's clock, as a stopwatch's zero is.
pub helper deadline(at: Moment) {
  live own = own_clock()
  var skew = 0s
  var now = Clock.now()

  pub live has_passed = at <= @now + @skew

  task set_clock {
    restart on tab.visible, @own.date_lead

    asked_at = @own.now()

    // With no answer, the device's own clock has to do.
    answer = await Server.race_clock.server_time() catch _ { return }
    @skew = corrected(@skew, asked_at, answer, @own.now())
  }

  // One long sleep wouldn't count the time that a phone spends asleep itself.
  task tick {
    restart on at, @skew

    loop {
      @own.look_for_jump()
      @now = @own.now()
      if @has_passed { return }
      await sleep(min(at - (@now + @skew), 1s))
    }
  }
}

fn tenths_since(zero: Moment, now: Moment) -> Int { (now - zero).ms().floor_div(100) }

// `skew` is how far the server's clock is ahead of this one. The server read its own at some point
// between the question and the reply, so the skew only moves as far as that requires. A slow reply
// then can't jolt the clock between two finishes.
fn corrected(skew: Duration, asked_at: Moment, answer: Moment, heard_at: Moment) -> Duration {
  min(max(skew, answer - heard_at), answer - asked_at)
}

test "a right clock is left alone, and a wrong one is brought within the round trip" {
  (asked_at, heard_at) = (Moment.epoch(), Moment.epoch() + 4s)
  expect corrected(0s, asked_at, asked_at + 3s, heard_at) == 0s
  expect corrected(0s, asked_at, asked_at + 63s, heard_at) == 59s
  expect corrected(0s, asked_at, asked_at - 57s, heard_at) == -57s
  expect corrected(60s, asked_at, asked_at + 63s, heard_at) == 60s
}
