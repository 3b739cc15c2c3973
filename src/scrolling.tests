// A finger that scrolls the desk, or stops it from gliding, mustn't give a boat a finish. A scene's
// page never glides by itself, so these turn the wheel, and test/flick.mjs tries a real flick.
import test_tabs { BrowserTab, css }
import server/scenarios { move_clock, wait }
import ./crossings { finishers, waiting }
import ./main { play }
import ./phone { desk_on_a_phone, sleep_for, twelve_boats }
import ./race_clock { started, wait_until }

with scenarios, test_tabs

// Moves the boats up by 132 pixels. They haven't come to rest when this returns.
fn glide(desk: BrowserTab) {
  for _ in 0..6 {
    desk.scroll_by(css("html"), 0.0, 22.0)
    wait(16ms)
  }
}

test "a finger that stops the boats from gliding gives none a finish, and the real taps count" {
  play(() => {
    fleet = twelve_boats()
    zero = started(fleet.starter, fleet.race)
    move_clock(zero + 5m - Clock.now())
    desk = desk_on_a_phone(fleet)
    glide(desk)
    desk.finger_down("Finish Ed", 20.0, 20.0)
    wait(100ms)
    desk.finger_up()
    wait(1s)
    expect finishers(fleet).is_empty() and desk.count(css(".unsaved-taps")) == 0

    sleep_for(desk, 14m + 50s)
    wait_until(zero + 20m - 450ms)
    desk.scroll_by(css("html"), 0.0, -20.0)
    wait(500ms)
    desk.tap("Finish Ann")
    wait_until(zero + 20m + 3_550ms)
    desk.tap("Finish Ed")
    expect finishers(fleet) == ["1 Ann 20:00.0 20:00", "2 Ed 20:03.5 20:04"]
  })
}

test "a swipe over a boat isn't a finish, but a small slip is, and a press counts in a glide" {
  play(() => {
    fleet = twelve_boats()
    zero = started(fleet.starter, fleet.race)
    move_clock(zero + 19m + 55s - Clock.now())
    desk = desk_on_a_phone(fleet)
    swipes: List<List<F64>> = [[260.0], [80.0, 20.0]]
    for stops in swipes {
      desk.finger_down("Finish Cy", 20.0, 20.0)
      for x in stops { desk.finger_move("Finish Cy", x, 20.0) }
      desk.finger_up()
      wait(1s)
      expect finishers(fleet).is_empty()
    }

    wait_until(zero + 20m + 1_050ms)
    desk.finger_down("Finish Cy", 20.0, 20.0)
    desk.finger_move("Finish Cy", 25.0, 20.0)
    wait(400ms)
    desk.finger_up()
    expect finishers(fleet) == ["1 Cy 20:01.0 20:01"]

    wait_until(zero + 20m + 4_950ms)
    glide(desk)
    desk.tap("Boat across")
    expect waiting(fleet) == ["20:05.0"]
  })
}
