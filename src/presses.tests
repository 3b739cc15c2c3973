// "Boat across" on the starter's desk. Each press has to count once, at the reading that it had.
import test_server { NetworkMode, every_time }
import test_tabs { BoundingBox, BrowserTab, css }
import server/scenarios { TestClient, becomes_true, move_clock, wait }
import ./main { play }
import ./helpers/clocks { wait_until }
import ./helpers/fleets { Fleet, bunch, published_guests, sprint }
import ./helpers/readouts { finishers, seconds_waiting, waiting }
import ./helpers/screens {
  Exit, across, desk_at_the_finish, desk_on_a_phone, finger_down_at, leave_and_return,
}
import ./helpers/steps { discard_crossing, enter_finish, give_crossing, started }

with scenarios, test_tabs

test "three presses are three crossings, which a resident sees with no names" {
  play(() => {
    fleet = bunch()
    zero = started(fleet.starter, fleet.race)
    move_clock(24m + 45s)
    desk = fleet.starter.open_tab("/races/{fleet.race}/desk")
    for time in [40_050ms, 40_650ms, 43_250ms] {
      wait_until(zero + 24m + time)
      desk.click(across)
    }

    tab = fleet.ann.open_tab("/races/{fleet.race}")
    expect tab.texts(css(".crossed")) == ["24:40.0", "24:40.6", "24:43.2"]
    expect tab.count(css(".results .paddler"), showing: "Not yet named") == 3
    expect desk.is_visible("3 to name, up to 24:43.2")
  })
}

test "the button comes with the clock, opens at 0:01, and a crossing stops a reset" {
  play(() => {
    Fleet { race, starter, .. } = sprint()
    desk = starter.open_tab("/races/{race}/desk")
    expect not desk.is_visible(across)
    zero = started(starter, race)
    wait_until(zero + 850ms)
    expect desk.is_disabled(across) and desk.is_enabled("Reset the clock")
    wait_until(zero + 1_250ms)
    desk.click(across)
    expect waiting(starter, race) == ["0:01.2"] and desk.is_disabled("Reset the clock")
  })
}

test "after ten hours the clock runs out, and a finish can only be typed" {
  play(() => {
    Fleet { race, starter, .. } = sprint()
    zero = started(starter, race)
    move_clock(zero + 10h - 3s - Clock.now())
    desk = starter.open_tab("/races/{race}/desk")
    wait_until(zero + 10h - 950ms)
    desk.click(across)
    expect waiting(starter, race) == ["9:59:59.0"]

    wait_until(zero + 10h + 1s)
    expect desk.is_visible("The clock has run out. Any finish that's missing can be typed in.")
    expect desk.is_disabled(across)
    desk.tap("Finish Bo")
    wait(1s)
    expect finishers(starter, race).is_empty() and desk.count(css(".unsaved")) == 0
    desk.type("Bo's finish", "0:41")
    desk.click("Save Bo's finish")
    expect finishers(starter, race) == ["1 Bo 0:41.0 0:41"]
  })
}

test "two presses in one tenth are two crossings, and a finger, a mouse and a key each count once" {
  play(() => {
    Fleet { race, starter, .. } = sprint()
    desk = desk_at_the_finish(starter, race)
    desk.double_click(across)
    expect waiting(starter, race) == ["0:25.0", "0:25.0"]
    desk.tap(across)
    desk.tap(across)
    desk.press_in(across, "enter")
    desk.click(across)
    wait(1s)
    expect waiting(starter, race).size == 6
  })
}

test "each finger on the button is timed as it lands, and one that scrolls doesn't count" {
  play(() => {
    Fleet { race, starter, .. } = sprint()
    desk = desk_at_the_finish(starter, race)
    desk.finger_down(across, 20.0, 20.0, 1)
    wait(1s)
    desk.finger_down(across, 90.0, 20.0, 2)
    wait(1s)
    for finger in each([1, 2], [2, 1]) { desk.finger_up(finger) }
    desk.finger_down(across, 20.0, 20.0, 1)
    desk.cancel_touch()
    wait(1s)
    expect seconds_waiting(starter, race) == ["0:25", "0:26"]
  })
}

test "a finger that lands just before 0:01 is no press, but times a boat as it lifts" {
  button = each(across, "Finish Bo")
  play(() => {
    Fleet { race, starter, .. } = sprint()
    zero = started(starter, race)
    desk = desk_on_a_phone(starter, race)
    wait_until(zero + 850ms)
    spot = desk.bounding_box(button)
    finger_down_at(desk, spot.x + 20.0, spot.y + 20.0)
    wait(300ms)
    desk.finger_up()
    wait(1s)
    expect waiting(starter, race).is_empty()
    expect finishers(starter, race).join("")
      == if button == across { "" } else { "1 Bo 0:01.1 0:01" }
  })
}

test "presses and the boats' own taps all count, however quickly they follow each other" {
  is_by_finger = each(true, false)
  play(() => {
    Fleet { race, starter, .. } = sprint()
    desk = desk_at_the_finish(starter, race)
    for button in ["Finish Bo", across, "Finish Ann", across, across] {
      if is_by_finger { desk.tap(button) } else { desk.click(button) }
    }

    wait(1s)
    expect finishers(starter, race).size == 2 and waiting(starter, race).size == 3
  })
}

// ## Presses that don't get through

test "saving what's unsaved doesn't bring back a press that was named or discarded meanwhile" {
  set_time_limit(2m)
  (is_named, patience) = (each(true, false), each(0s, 45s))
  play(() => {
    Fleet { race, starter, .. } = sprint()
    desk = desk_at_the_finish(starter, race)
    desk.set_network(:lost_reply(every_time))
    desk.click(across)
    desk.set_network(:offline)
    for _ in 0..2 {
      wait(1s)
      desk.click(across)
    }

    wait(patience)
    if is_named {
      give_crossing(starter, race, "0:25", "Ann")
    } else {
      discard_crossing(starter, race, "0:25")
    }

    desk.reload()
    desk.set_network(:ok)
    expect becomes_true(20s, () => desk.is_visible("2 presses aren't saved"))
    expect waiting(starter, race).is_empty()
    desk.click("2 not saved. See what to do")
    desk.click("Save these presses")
    expect becomes_true(2s, () => seconds_waiting(starter, race) == ["0:26", "0:27"])
    expect desk.count(css(".unsaved")) == 0
  })
}

test "whatever is lost and wherever the starter goes, a press is either saved or on the desk" {
  set_time_limit(3m)
  outage: NetworkMode = each(:offline, :lost_reply(every_time))
  exit = each(Exit.all)
  play(() => {
    Fleet { race, starter, .. } = sprint()
    first_desk = desk_at_the_finish(starter, race)
    first_desk.set_network(outage)
    first_desk.click(across)
    wait(3s)
    desk = leave_and_return(starter, race, first_desk, exit)
    wait(15s)
    expect desk.screen().contains("A boat crossed at 0:25.0.") == waiting(starter, race).is_empty()
    if waiting(starter, race).is_empty() { desk.click("Save these presses") }
    expect waiting(starter, race) == ["0:25.0"]
  })
}

test "an unsaved press is still there when the race is over, to discard or to reopen it" {
  play(() => {
    Fleet { race, starter, .. } = sprint()
    desk = desk_at_the_finish(starter, race)
    desk.set_network(:offline)
    desk.click(across)
    wait(1s)
    desk.click(across)
    wait(40s)
    for name in ["Ann", "Bo", "Cy"] { enter_finish(starter, race, name, "0:30") }
    desk.set_network(:ok)
    desk.reload()
    expect desk.is_visible("See the results") and not desk.is_visible(across)
    desk.click("Discard the press at 0:26.0")
    desk.click("Discard it")
    desk.click("Save these presses")
    expect waiting(starter, race) == ["0:25.0"] and desk.is_visible("1 crossing to name or discard")
  })
}

// ## On a phone

fn boat_name(number: Int) -> Text { "Boat {number.zero_pad(2)}" }

// All thirty leave at zero, and the clock reads 0:02.
fn desk_of_thirty() -> (TestClient, Text, BrowserTab) {
  (starter, race) = published_guests(List.filled_by(30, number => (boat_name(number), 60)))
  wait_until(started(starter, race) + 2s)
  desk = starter.open_tab("/races/{race}/desk")
  desk.resize(390, 844)
  wait(300ms)
  (starter, race, desk)
}

fn shows_across_whole(desk: BrowserTab, width: F64, height: F64) -> Bool {
  button = desk.bounding_box(across)
  covers = desk.bounding_boxes(css(".shell > header, .shell nav, #notices > *, .toast"))
  button.x >= 0.0
    and button.x + button.width <= width
    and button.y >= 0.0
    and button.y + button.height <= height
    and button.width >= 160.0
    and button.height >= 60.0
    and not covers.any(it => it.overlaps(button))
}

// It leaves out the waiting crossings, which are what a press adds.
fn buttons(desk: BrowserTab) -> List<BoundingBox> {
  desk.bounding_boxes(css("button:not(.waiting *, #notices *, .unsaved *)"))
}

// A boat can't be tapped while the page moves.
fn scroll_and_tap(desk: BrowserTab, boat: Str) {
  desk.hover(boat)
  wait(500ms)
  desk.tap(boat)
}

test "among thirty boats the button stays in one place, and each boat's own can be tapped" {
  set_time_limit(3m)
  play(() => {
    (starter, race, desk) = desk_of_thirty()
    spot = desk.bounding_box(across)
    for number in 0..30 {
      expect shows_across_whole(desk, 390.0, 844.0) and desk.bounding_box(across) == spot
      scroll_and_tap(desk, "Finish {boat_name(number)}")
    }

    expect finishers(starter, race).size == 30 and waiting(starter, race).is_empty()
  })
}

test "ten presses move no button, and ten taps name them in order, with a press in between" {
  set_time_limit(3m)
  play(() => {
    (starter, race, desk) = desk_of_thirty()
    (spot, timing_spots) = (desk.bounding_box(across), buttons(desk))
    for _ in 0..10 {
      desk.tap(across)
      wait(300ms)
      expect buttons(desk) == timing_spots
    }

    readings = waiting(starter, race)
    desk.tap("Name them")
    expect not desk.is_visible("Finish {boat_name(0)}")
    order = [29, 0, 17, 3, 28, 11, 4, 22, 1, 9].map(it => boat_name(it))
    for i, name in order {
      expect shows_across_whole(desk, 390.0, 844.0) and desk.bounding_box(across) == spot
      if i == 5 {
        naming_spots = buttons(desk)
        desk.tap(across)
        expect buttons(desk) == naming_spots
      }

      scroll_and_tap(desk, "Give {readings[i]} to {name}")
    }

    expect finishers(starter, race).size == 10 and waiting(starter, race).size == 1
    for i, line in finishers(starter, race) {
      expect line.starts_with("{i + 1} {order[i]} {readings[i]} ")
    }

    desk.tap("Back to the clock")
    expect buttons(desk).has(spot) and desk.is_enabled("Finish {boat_name(2)}")
  })
}

test "in an outage, presses move no button, and no message covers the button" {
  set_time_limit(3m)
  (width, height) = each((390, 844), (320, 568), (660, 844), (1_200, 800))
  play(() => {
    Fleet { race, starter, .. } = sprint()
    desk = desk_at_the_finish(starter, race)
    desk.resize(width, height)
    desk.click(across)
    spots = buttons(desk)
    desk.set_network(:offline)
    for pause in [6s, 40s, 1s] {
      desk.click(across)
      wait(pause)
      expect shows_across_whole(desk, F64(width), F64(height)) and buttons(desk) == spots
    }

    expect desk.count(css("#notices > *")) > 0 and desk.count(css(".unsaved")) == 1
  })
}
