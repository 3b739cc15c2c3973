// Tapping boats across the line on the starter's desk. A finish can't be timed again, so each tap
// has to count, and in the order that it was made.
import test_tabs { BrowserTab }
import server/scenarios { wait }
import ./main { play }
import ./publishing { Fleet }
import ./race_clock { sprint, started, wait_until }
import ./sheets

with scenarios, test_tabs

// The desk of a sprint whose clock reads 0:25, so that all three boats are on the water.
fn desk_at_the_finish(fleet: Fleet) -> BrowserTab {
  zero = started(fleet.starter, fleet.race)
  wait_until(zero + 23s)
  desk = fleet.starter.open_tab("/races/{fleet.race}/desk")
  wait_until(zero + 25_050ms)
  desk
}

// Each saved finish with its place, as in "1 Bo".
fn places(fleet: Fleet) -> List<Text> {
  results = fleet.starter.send(Server.sheets.one(fleet.race)).results
  results.finishers.map(it => "{it.place} {it.paddler}")
}

// ## Fingers

fn touch(desk: BrowserTab, name: Str, finger: Int) {
  desk.finger_down("Finish {name}", 20.0, 20.0, finger)
}

test "two boats that are tapped with two thumbs both get their finish" {
  play(() => {
    fleet = sprint()
    desk = desk_at_the_finish(fleet)
    touch(desk, "Cy", 1)
    wait(200ms)
    touch(desk, "Bo", 2)
    desk.finger_up(1)
    desk.finger_up(2)
    wait(1s)
    desk.tap("Finish Ann")
    expect places(fleet) == ["1 Cy", "2 Bo", "3 Ann"]
  })
}
