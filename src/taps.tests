// Tapping boats across the line on the starter's desk. A finish can't be timed again, so each tap
// has to count, and in the order that it was made.
import test_server { NetworkMode, every_time }
import test_tabs { BoundingBox, BrowserTab, css }
import server/scenarios { TestClient, becomes_true, wait }
import ./main { play }
import ./sheets
import ./walk_ups
import ./helpers/clocks { wait_until }
import ./helpers/fleets { Fleet, sprint }
import ./helpers/readouts { line_of, places }
import ./helpers/screens { Exit, desk_at_the_finish, leave_and_return }
import ./helpers/steps { course_time, enter_finish, mark_boat, started }
import ./helpers/users { id_of, rename }

with scenarios, test_tabs

// Each saved finish without its tenths, as in "Bo 25", earliest first.
fn whole_seconds(reader: TestClient, race_id: Str) -> List<Text> {
  results = reader.send(Server.sheets.one(race_id)).results
  results.finishers.map(it => "{it.paddler} {it.finish / 10}")
}

// ## Fingers

fn touch(desk: BrowserTab, name: Str, finger: Int) {
  desk.finger_down("Finish {name}", 20.0, 20.0, finger)
}

test "two boats that are tapped with two thumbs both get their finish" {
  play(() => {
    Fleet { race, starter, .. } = sprint()
    desk = desk_at_the_finish(starter, race)
    touch(desk, "Cy", 1)
    wait(200ms)
    touch(desk, "Bo", 2)
    desk.finger_up(1)
    desk.finger_up(2)
    wait(1s)
    desk.tap("Finish Ann")
    expect places(starter, race) == ["1 Cy", "2 Bo", "3 Ann"]
  })
}

type Grip = one_after_another | overlapping | first_lifts_last | other_thumb_resting | held_long

// Presses Cy's button, and Bo's a second later.
fn press_cy_then_bo(desk: BrowserTab, grip: Grip) {
  if grip is :other_thumb_resting { desk.finger_down(css(".reading"), 5.0, 5.0, 3) }
  touch(desk, "Cy", 1)
  if grip is :one_after_another | :other_thumb_resting { desk.finger_up(1) }
  wait(1s)
  touch(desk, "Bo", 2)
  if grip is :held_long { wait(2s) }
  if grip is :overlapping | :held_long { desk.finger_up(1) }
  desk.finger_up(2)
  wait(1s)
  if grip is :first_lifts_last { desk.finger_up(1) }
  if grip is :other_thumb_resting { desk.finger_up(3) }
}

test "however the phone is held, each boat is timed as its button is touched" {
  set_time_limit(3m)
  grip = each(Grip.all)
  play(() => {
    Fleet { race, starter, .. } = sprint()
    desk = desk_at_the_finish(starter, race)
    press_cy_then_bo(desk, grip)
    wait(1s)
    expect whole_seconds(starter, race) == ["Cy 25", "Bo 26"]
  })
}

test "a touch that the browser takes for scrolling isn't a finish" {
  play(() => {
    Fleet { race, starter, .. } = sprint()
    desk = desk_at_the_finish(starter, race)
    touch(desk, "Bo", 1)
    desk.cancel_touch()
    wait(1s)
    expect places(starter, race).is_empty()

    desk.tap("Finish Bo")
    expect whole_seconds(starter, race) == ["Bo 26"]
  })
}

// ## Buttons that stay still

test "a paddler who changes their name doesn't swap buttons with a rival" {
  play(() => {
    Fleet { race, starter, ann, .. } = sprint()
    desk = desk_at_the_finish(starter, race)
    rename(ann, id_of(ann), "Zoe")
    wait(1s)
    expect desk.texts(css(".tap strong")) == ["Bo", "Zoe", "Cy"]
  })
}

fn spots(desk: BrowserTab, names: [Str]) -> List<BoundingBox> {
  names.map(it => desk.bounding_box("Finish {it}"))
}

test "whatever happens during a race, each boat's button stays where it is on a phone" {
  play(() => {
    fleet = sprint()
    Fleet { race, starter, .. } = copy fleet
    zero = started(starter, race)
    desk = starter.open_tab("/races/{race}/desk")
    desk.resize(390, 740)
    first_spots = spots(desk, ["Bo", "Ann", "Cy"])
    starter.send(Server.walk_ups.add_guest(race, "Gus", :kayak, course_time("0:30")))
    wait(1s)
    expect spots(desk, ["Bo", "Ann", "Cy"]) == first_spots

    later_spots = spots(desk, ["Bo", "Ann", "Cy", "Gus"])
    starter.send(Server.walk_ups.add_guest(race, "Al", :kayak, course_time("0:40")))
    wait_until(zero + 25s)
    rename(fleet.ann, id_of(fleet.ann), "Zoe")
    mark_boat(starter, race, "Bo", :withdrawn)
    enter_finish(starter, race, "Cy", "0:26")
    wait(1s)
    expect spots(desk, ["Bo", "Zoe", "Cy", "Gus"]) == later_spots and desk.is_enabled("Finish Al")
  })
}

// ## Taps that don't get through

test "a tap that wasn't saved is still on the desk after a reload" {
  play(() => {
    Fleet { race, starter, .. } = sprint()
    desk = desk_at_the_finish(starter, race)
    desk.set_network(:offline)
    desk.click("Finish Bo")
    wait(3s)
    desk.reload()
    desk.set_network(:ok)
    expect becomes_true(20s, () => desk.screen().contains("You tapped Bo at 0:25.0."))
  })
}

test "whatever is lost and wherever the starter goes, a tap is either saved or on the desk" {
  set_time_limit(3m)
  outage: NetworkMode = each(:offline, :lost_request(every_time), :lost_reply(every_time))
  (patience, exit) = (each(3s, 45s), each(Exit.all))
  play(() => {
    Fleet { race, starter, .. } = sprint()
    first_desk = desk_at_the_finish(starter, race)
    first_desk.set_network(outage)
    first_desk.click("Finish Bo")
    wait(patience)
    desk = leave_and_return(starter, race, first_desk, exit)
    wait(15s)
    is_saved = line_of(starter, race, "Bo").outcome == :finished(250)
    expect desk.screen().contains("You tapped Bo at 0:25.0.") != is_saved

    // Tapping again would give the boat a later finish than it had.
    expect desk.is_disabled("Finish Bo")
  })
}

test "in a long outage on a phone, no message covers a boat that's still to be tapped" {
  play(() => {
    Fleet { race, starter, .. } = sprint()
    desk = desk_at_the_finish(starter, race)
    desk.resize(390, 600)
    desk.set_network(:offline)
    for name in ["Bo", "Ann"] { desk.click("Finish {name}") }
    wait(40s)
    button = desk.bounding_box("Finish Cy")
    expect desk.screen().contains("You tapped Ann") and desk.is_enabled("Finish Cy")
    expect not desk.bounding_boxes(css(".toast, .unsaved")).any(it => it.overlaps(button))
  })
}

test "after an outage the starter saves the taps at their own times, and discards a slip" {
  play(() => {
    Fleet { race, starter, .. } = sprint()
    desk = desk_at_the_finish(starter, race)
    desk.set_network(:offline)
    for name in ["Cy", "Ann", "Bo"] {
      desk.click("Finish {name}")
      wait(1s)
    }

    wait(40s)
    expect desk.is_visible("3 taps aren't saved")
    desk.set_network(:ok)
    desk.click("Discard Ann's tap")
    desk.click("Discard it")
    desk.click("Save these taps")
    expect becomes_true(2s, () => whole_seconds(starter, race) == ["Cy 25", "Bo 27"])
    expect desk.count(css(".unsaved")) == 0 and desk.is_enabled("Finish Ann")
  })
}

test "a tap that another starter's finish got ahead of is shown, and replaces nothing" {
  play(() => {
    Fleet { race, starter, .. } = sprint()
    desk = desk_at_the_finish(starter, race)
    desk.set_network(:offline)
    desk.click("Finish Bo")
    enter_finish(starter, race, "Bo", "0:24")
    desk.set_network(:ok)
    expect becomes_true(10s, () => desk.is_visible("That boat already has a result."))
    desk.click("Save these taps")
    expect desk.screen().contains("You tapped Bo at 0:25.0.")
      and whole_seconds(starter, race) == ["Bo 24"]
    desk.click("Discard Bo's tap")
    expect desk.count(css(".unsaved")) == 0
  })
}

test "a tap that was saved with no reply doesn't come back when its finish is corrected" {
  play(() => {
    Fleet { race, starter, .. } = sprint()
    desk = desk_at_the_finish(starter, race)
    desk.set_network(:lost_reply(1))
    desk.click("Finish Bo")
    desk.reload()
    wait(1s)
    mark_boat(starter, race, "Bo", none)
    expect becomes_true(2s, () => desk.is_enabled("Finish Bo"))
    expect desk.count(css(".unsaved")) == 0
  })
}

test "a phone whose storage is full still shows a tap that wasn't saved, and can save it" {
  play(() => {
    Fleet { race, starter, .. } = sprint()
    desk = desk_at_the_finish(starter, race)
    desk.set_storage_full(true)
    desk.set_network(:offline)
    desk.press_in("Finish Bo", "enter")
    wait(40s)
    expect desk.screen().contains("You tapped Bo at 0:25.0.")
    desk.set_network(:ok)
    desk.click("Save these taps")
    expect becomes_true(2s, () => whole_seconds(starter, race) == ["Bo 25"])
  })
}
