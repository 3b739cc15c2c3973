// A finger that scrolls the desk, or stops it from gliding, mustn't give a boat a finish. A scene's
// page never glides by itself, so these turn the wheel, and test/flick.mjs tries a real flick.
import random
import test_tabs { BrowserTab, css }
import server/scenarios { move_clock, wait }
import ./main { play }
import ./helpers/clocks { sleep_for, wait_until }
import ./helpers/fleets { twelve_boats }
import ./helpers/readouts { finishers, line_of, waiting }
import ./helpers/screens { desk_on_a_phone }
import ./helpers/steps { mark_boat, record_crossing, started }

with scenarios, test_tabs

// Moves the boats up by 132 pixels. They haven't come to rest when this returns.
fn glide(desk: BrowserTab) {
  for _ in 0..6 {
    desk.scroll_by(css("html"), 0.0, 22.0)
    wait(16ms)
  }
}

test "a finger that stops the boats from gliding gives none a finish, and the real taps count" {
  play(() => {
    (starter, race) = twelve_boats()
    zero = started(starter, race)
    move_clock(zero + 5m - Clock.now())
    desk = desk_on_a_phone(starter, race)
    glide(desk)
    desk.finger_down("Finish Ed", 20.0, 20.0)
    wait(100ms)
    desk.finger_up()
    wait(1s)
    expect finishers(starter, race).is_empty() and desk.count(css(".unsaved")) == 0

    sleep_for(desk, 14m + 50s)
    wait_until(zero + 20m - 450ms)
    desk.scroll_by(css("html"), 0.0, 20.0)
    wait(500ms)
    desk.tap("Finish Ann")
    wait_until(zero + 20m + 3_550ms)
    desk.tap("Finish Ed")
    expect finishers(starter, race) == ["1 Ann 20:00.0 20:00", "2 Ed 20:03.5 20:04"]
  })
}

test "a swipe over a boat isn't a finish, but a small slip is, and a press counts in a glide" {
  play(() => {
    (starter, race) = twelve_boats()
    zero = started(starter, race)
    move_clock(zero + 19m + 55s - Clock.now())
    desk = desk_on_a_phone(starter, race)
    swipes: List<List<F64>> = [[260.0], [80.0, 20.0]]
    for stops in swipes {
      desk.finger_down("Finish Cy", 20.0, 20.0)
      for x in stops { desk.finger_move("Finish Cy", x, 20.0) }
      desk.finger_up()
      wait(1s)
      expect finishers(starter, race).is_empty()
    }

    wait_until(zero + 20m + 1_050ms)
    desk.finger_down("Finish Cy", 20.0, 20.0)
    desk.finger_move("Finish Cy", 25.0, 20.0)
    wait(400ms)
    desk.finger_up()
    expect finishers(starter, race) == ["1 Cy 20:01.0 20:01"]

    wait_until(zero + 20m + 4_950ms)
    glide(desk)
    desk.tap("Boat across")
    expect waiting(starter, race) == ["20:05.0"]
  })
}

test "a slide counts on Boat across but not on a boat, and a mouse or a key counts after a scroll" {
  play(() => {
    (starter, race) = twelve_boats()
    zero = started(starter, race)
    move_clock(zero + 19m + 55s - Clock.now())
    desk = desk_on_a_phone(starter, race)
    wait_until(zero + 20m + 50ms)
    for button in ["Boat across", "Finish Cy"] {
      desk.finger_down(button, 20.0, 20.0)
      desk.finger_move(button, 80.0, 20.0)
      desk.finger_up()
      wait(1s)
      expect waiting(starter, race) == ["20:00.0"] and finishers(starter, race).is_empty()
    }

    wait_until(zero + 20m + 4_950ms)
    desk.scroll_by(css("html"), 0.0, 20.0)
    wait_until(zero + 20m + 5_050ms)
    desk.click("Finish Ann")
    wait_until(zero + 20m + 6_950ms)
    desk.scroll_by(css("html"), 0.0, 20.0)
    wait_until(zero + 20m + 7_050ms)
    desk.press_in("Finish Bo", "enter")
    expect finishers(starter, race) == ["2 Ann 20:05.0 20:05", "3 Bo 20:07.0 20:07"]
  })
}

// ## Any touch

// `rest` is how long the page has been still when the finger lands. It then goes by way of `stops`,
// which are measured from where it landed.
data Touch { rest: Duration, stops: List<(F64, F64)>, hold: Duration }

fn any_touch(edit rng: random.Rng) -> Touch {
  reach = [0.0, 8.0, 29.0, 31.0, 60.0, 90.0][rng.below(6)]
  side = if rng.below(2) == 0 { reach } else { -reach }
  stops: List<(F64, F64)> = match rng.below(4) {
    0 => [(side, 0.0)]
    1 => [(side, 0.0), (0.0, 0.0)]
    2 => [(side / 2.0, 0.0), (side, 0.0), (side / 4.0, 0.0)]
    else => [(side * 0.96, reach * 0.28)]
  }

  Touch { rest: [0ms, 80ms, 500ms, 700ms][rng.below(4)], stops, hold: 100ms * rng.below(5) }
}

fn Touch.is_a_tap(self) -> Bool {
  @rest >= 500ms and @stops.all(((x, y)) => x * x + y * y <= 900.0)
}

// Returns when the finger landed.
fn Touch.make(self, desk: BrowserTab, button: Str) -> Moment {
  desk.scroll_by(css("html"), 0.0, -1_000.0)
  glide(desk)
  wait(@rest)
  landed_at = Clock.now()
  desk.finger_down(button, 80.0, 10.0)
  for (x, y) in @stops { desk.finger_move(button, 80.0 + x, 10.0 + y) }
  wait(@hold)
  desk.finger_up()
  wait(300ms)
  landed_at
}

test "a boat is timed or named by just those touches that land on a still page, and stay put" {
  set_time_limit(3m)
  (is_naming, seed) = (each(false, true), each(0..3))
  var rng = random.new(u64(seed))
  touches = List.filled_by(12, _ => any_touch(edit rng))
  play(() => {
    (starter, race) = twelve_boats()
    zero = started(starter, race)
    move_clock(zero + 20m - Clock.now())
    desk = desk_on_a_phone(starter, race)
    for touch in touches {
      if is_naming and waiting(starter, race).is_empty() {
        _ = record_crossing(starter, race, "19:00")
        desk.click("Name the crossing at 19:00.0")
      }

      landed_at = touch.make(desk, if is_naming { "Give 19:00.0 to Ed" } else { "Finish Ed" })
      finish = line_of(starter, race, "Ed").outcome?.finish()
      if not touch.is_a_tap() {
        expect finishers(starter, race).is_empty() and desk.count(css(".unsaved")) == 0
      } else if not is_naming {
        expect finish == (landed_at - zero).ms() / 100
      } else if touch.stops.all(((x, _)) => x.abs() <= 8.0) {
        // Naming goes by the browser's click, which a longer slip doesn't send.
        expect finish == 11_400
      }

      if finish is not none {
        mark_boat(starter, race, "Ed", none)
        wait(1s)
      }
    }
  })
}
