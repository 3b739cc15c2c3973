// The starter watches the water while pressing "Boat across", so a near miss mustn't leave the
// desk.
import test_tabs { BrowserTab, css }
import server/scenarios { TestClient, becomes_true, move_clock, wait }
import ./main { play }
import ./helpers/fleets { twelve_boats }
import ./helpers/readouts { finishers, waiting }
import ./helpers/screens { across, desk_on_a_phone, finger_down_at }
import ./helpers/steps { started }

with scenarios, test_tabs

fn running_desk() -> (TestClient, Text, BrowserTab) {
  (starter, race) = twelve_boats()
  move_clock(started(starter, race) + 20m - Clock.now())
  (copy starter, copy race, desk_on_a_phone(starter, race))
}

fn touch_at(desk: BrowserTab, x: F64, y: F64) {
  finger_down_at(desk, x, y)
  desk.finger_up()
}

type Situation = timing | offline | naming | sideways

test "touches just under the button leave the desk open, and the next press counts" {
  set_time_limit(3m)
  situation = each(Situation.all)
  play(() => {
    (starter, race, desk) = running_desk()
    desk.tap(across)
    if situation is :offline { desk.set_network(:offline) }
    if situation is :naming { desk.tap("Name them") }
    if situation is :sideways { desk.resize(667, 331) }
    width = if situation is :sideways { 667.0 } else { 390.0 }
    button = desk.bounding_box(across)
    for under in [12.0, 25.0, 40.0] {
      for x in [20.0, width / 2.0, width - 20.0] {
        touch_at(desk, x, button.y + button.height + under)
        wait(600ms)
        expect desk.address() == "/races/{race}/desk"
        desk.tap(across)
      }
    }

    desk.set_network(:ok)
    expect becomes_true(20s, () => waiting(starter, race).size == 10)
    desk.click("Back to the race")
    expect desk.address() == "/races/{race}" and desk.is_visible("Paddlers")
  })
}

test "in any window, no touch below or beside the button leaves the desk or finishes a boat" {
  set_time_limit(3m)
  (width, height) =
    each((320, 568), (390, 664), (667, 331), (768, 1_024), (769, 331), (844, 390), (1_280, 800))
  play(() => {
    (starter, race, desk) = running_desk()
    desk.resize(width, height)
    for scroll in [0.0, 150.0] {
      desk.scroll_by(css("html"), 0.0, scroll)
      wait(500ms)
      button = desk.bounding_box(across)
      var y = F64(height) - 1.0
      while y > button.y {
        for column in 0..5 {
          touch_at(desk, 1.0 + F64(column * (width - 2)) / 4.0, y)
          expect desk.address() == "/races/{race}/desk"
        }

        y -= 20.0
      }
    }

    expect finishers(starter, race).is_empty()
  })
}
