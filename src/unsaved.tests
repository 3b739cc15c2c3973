// A tap and a press that both failed to get through. They're kept alike, but not settled alike.
import test_tabs { BrowserTab, css }
import server/scenarios { TestClient, wait }
import ./entries
import ./main { play }
import ./race_clock
import ./sheets
import ./helpers/clocks { wait_until }
import ./helpers/fleets { Fleet, sprint }
import ./helpers/readouts { finishers, waiting }
import ./helpers/screens { desk_at_the_finish }
import ./helpers/steps { enter_finish, publish_list, record_crossing, scheduled, started }
import ./helpers/users { id_of }

with scenarios, test_tabs

const tap_row = "You tapped Bo at 0:25.0."
const press_row = "A boat crossed at 0:26.0."

// Which of the two the desk lists.
fn listed(desk: BrowserTab) -> List<Text> {
  [tap_row, press_row].filter(it => desk.screen().contains(it)).map(it => Text(it))
}

// The desk is still offline when this returns it.
fn desk_with_both_unsaved(starter: TestClient, race_id: Str) -> BrowserTab {
  desk = desk_at_the_finish(starter, race_id)
  desk.set_network(:offline)
  desk.click("Finish Bo")
  wait(1s)
  desk.click("Boat across")
  wait(45s)
  expect listed(desk) == [tap_row, press_row]
  desk
}

test "typing in the same readings settles an unsaved tap, but not an unsaved press" {
  play(() => {
    Fleet { race, starter, .. } = sprint()
    desk = desk_with_both_unsaved(starter, race)
    enter_finish(starter, race, "Bo", "0:25.0")
    _ = record_crossing(starter, race, "0:26.0")
    desk.set_network(:ok)
    wait(20s)
    expect listed(desk) == [press_row] and waiting(starter, race) == ["0:26.0"]
    desk.click("Save these presses")
    expect waiting(starter, race) == ["0:26.0", "0:26.0"] and listed(desk).is_empty()
  })
}

test "a tap and a press from before a reset aren't saved, and stay on their own race's desk" {
  set_time_limit(2m)
  play(() => {
    Fleet { race, starter, bo, .. } = sprint()
    other_race = scheduled(starter)
    bo.send(Server.entries.sign_up(other_race, :rowboat, none))
    publish_list(starter, other_race)
    desk = desk_with_both_unsaved(starter, race)
    first_zero = starter.send(Server.sheets.one(race)).clock_zero else never
    starter.send(Server.race_clock.reset(race, first_zero))
    zero = started(starter, race)
    desk.set_network(:ok)
    wait_until(zero + 2s)
    expect desk.is_enabled("Finish Bo")

    desk.click("Save these taps")
    wait(1s)
    desk.click("Save these presses")
    expect finishers(starter, race).is_empty() and waiting(starter, race).is_empty()
    expect desk.texts(css(".unsaved li small"))
      == List.filled(2, Text("The clock has been reset meanwhile."))

    desk.visit("/races/{other_race}/desk")
    expect desk.is_visible("Start the clock") and desk.count(css(".unsaved")) == 0
    desk.visit("/races/{race}/desk")
    expect listed(desk) == [tap_row, press_row]
  })
}

// Phones hold text of this form, under these keys, so neither may change.
test "a tap and a press that an earlier release kept are listed, and can be saved" {
  play(() => {
    Fleet { race, starter, bo, .. } = sprint()
    zero = started(starter, race)
    wait_until(zero + 71s)
    phone = starter.open_tab("/account")
    run: Text = `"race_id":"` + race + `","zero":"` + "{zero}" + `"`
    tap: Text = run + `,"paddler_id":"` + id_of(bo) + `","tenths":250`
    press: Text = `"id":"a80f5f16-1fd5-46f6-9efc-51389a01e1fd",` + run + `,"tenths":260`
    phone.store(:unsent, "taps", `{"all":[{` + tap + `}]}`)
    phone.store(:unsent, "presses", `{"all":[{` + press + `}]}`)
    phone.close()

    desk = starter.open_tab("/races/{race}/desk")
    expect listed(desk) == [tap_row, press_row]
    desk.click("Save these taps")
    wait(1s)
    desk.click("Save these presses")
    expect finishers(starter, race) == ["1 Bo 0:25.0 0:25"] and waiting(starter, race) == ["0:26.0"]
    expect listed(desk).is_empty()
  })
}
