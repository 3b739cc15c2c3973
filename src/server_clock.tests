// The race clock goes by the server's, so it follows that one forward. But it never goes back past
// a tap or a press, which would put a later boat ahead.
//
// `move_clock` steps the server's clock, and the phone's along with it. A jump in the phone's alone
// changes no reading, as phone_clock.tests shows.
import test_tabs
import server/scenarios { move_clock, wait }
import ./main { play }
import ./sheets
import ./helpers/fleets { Fleet, sprint }
import ./helpers/readouts { finishers, places, seconds_waiting }
import ./helpers/screens { across, desk_at_the_finish }

with scenarios, test_tabs

test "the boat that's tapped first wins, though the server's clock is put back before the next" {
  play(() => {
    Fleet { race, starter, .. } = sprint()
    desk = desk_at_the_finish(starter, race)
    desk.click("Finish Bo")
    move_clock(-3s)
    wait(1s)
    desk.click("Finish Cy")
    expect places(starter, race) == ["1 Bo", "2 Cy"]
  })
}

test "a press comes after an earlier tap, though the server's clock is put back between them" {
  play(() => {
    Fleet { race, starter, .. } = sprint()
    desk = desk_at_the_finish(starter, race)
    desk.click("Finish Bo")
    move_clock(-3s)
    wait(1s)
    desk.click(across)
    expect finishers(starter, race) == ["1 Bo 0:25.0 0:25"]
      and seconds_waiting(starter, race) == ["0:26"]
  })
}

// The longer gap takes in one of the desk's regular calls for the time.
test "a step in the server's clock never reorders two taps, and only a forward one adds to their gap" {
  set_time_limit(3m)
  (change, gap) = (each(-1h, -3s, -500ms, 0s, 3s), each(1s, 21s))
  play(() => {
    Fleet { race, starter, .. } = sprint()
    desk = desk_at_the_finish(starter, race)
    first_tap = Clock.monotonic()
    desk.click("Finish Bo")
    move_clock(change)
    wait(gap - (Clock.monotonic() - first_tap))
    desk.click("Finish Cy")
    results = starter.send(Server.sheets.one(race)).results
    expect results.winners == ["Bo"]
    expect results.margin == (gap + max(change, 0s)).ms() / 100
  })
}
