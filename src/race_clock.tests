import test_tabs { BrowserTab, css }
import server/scenarios
import server/scenarios { kill, wait }
import ./entries
import ./main { play }
import ./races
import ./sheets
import ./helpers/clocks { wait_until }
import ./helpers/fleets { Fleet, sprint }
import ./helpers/readouts { line_of, zero_of }
import ./helpers/screens { progress_shown }
import ./helpers/steps { call_off_race, scheduled, started }
import ./helpers/users { id_of }

with scenarios

fn face(tab: BrowserTab) -> List<Text> { tab.texts(css(".reading, .next-up > *")) }

test "the clock counts down, calls each boat, and times the finishes" with test_tabs {
  play(() => {
    Fleet { race, starter, .. } = sprint()
    desk = starter.open_tab("/races/{race}/desk")
    desk.click("Start the clock")
    zero = zero_of(starter, race)
    wait_until(zero - 4500ms)
    expect face(desk) == ["−0:05", "Next: Bo", "in 0:05"] and desk.is_disabled("Finish Bo")
    wait_until(zero + 1500ms)
    expect face(desk) == ["0:01", "Go, Bo!", "then Ann and Cy in 0:19"]
    expect desk.is_enabled("Finish Bo") and desk.is_disabled("Finish Ann")

    wait_until(zero + 38_250ms)
    expect face(desk) == ["0:38", "All boats away", "3 still to finish"]
    desk.click("Finish Cy")
    wait_until(zero + 38_650ms)
    desk.click("Finish Bo")
    wait_until(zero + 41_050ms)
    desk.click("Finish Ann")
    desk.click("See the results")
    expect desk.is_visible("Cy wins")
      and desk.texts(css(".crossed")) == ["0:38.2", "0:38.6", "0:41.0"]
  })
}

test "a resident who opens the race midway sees the same clock, and the chase" with test_tabs {
  play(() => {
    Fleet { race, starter, ann, cy, .. } = sprint()
    zero = started(starter, race)
    wait_until(zero + 29s)
    starter.send(Server.race_clock.tap(id_of(cy), race, zero, FinishTime { tenths: 289 }))
    tab = ann.open_tab("/races/{race}")
    wait_until(zero + 30_150ms)
    expect face(tab) == ["0:30", "All boats away", "2 still to finish"]
    expect progress_shown(tab) is [75, 50 | 51, 100]
    expect tab.texts(css(".chase .note")) == ["Off at 0:00", "Off at 0:20", "In at 0:28.9"]
  })
}

test "a boat that has withdrawn isn't called" with test_tabs {
  play(() => {
    Fleet { race, starter, ann, .. } = sprint()
    ann.send(Server.entries.withdraw(race, id_of(ann)))
    zero = started(starter, race)
    desk = starter.open_tab("/races/{race}/desk")
    wait_until(zero + 8_500ms)
    expect face(desk) == ["0:08", "Next: Cy", "in 0:12"]
  })
}

test "a finish is timed at the tap, however slow the connection is" with test_tabs {
  play(() => {
    Fleet { race, starter, .. } = sprint()
    zero = started(starter, race)
    desk = starter.open_tab("/races/{race}/desk")
    wait_until(zero + 25_050ms)
    desk.set_network(each(:late_request(5s), :lost_request(1), :lost_reply(1)))
    desk.click("Finish Bo")
    wait_until(zero + 25_350ms)
    desk.click("Finish Ann")
    wait(25s)
    expect line_of(starter, race, "Bo").outcome == :finished(250)
    expect line_of(starter, race, "Ann").outcome == :finished(253)
  })
}

test "a tap that can't be saved keeps its reading on the screen" with test_tabs {
  play(() => {
    Fleet { race, starter, .. } = sprint()
    zero = started(starter, race)
    desk = starter.open_tab("/races/{race}/desk")
    wait_until(zero + 5_050ms)
    desk.set_network(:offline)
    desk.click("Finish Bo")
    wait(45s)
    expect desk.has_text(css(".unsaved"), "You tapped Bo at 0:05.0.")
  })
}

test "after a false start the clock is reset, and a tap from the first run is refused"
    with test_tabs {
  play(() => {
    Fleet { race, starter, bo, .. } = sprint()
    first_zero = started(starter, race)
    desk = starter.open_tab("/races/{race}/desk")
    desk.click("Reset the clock")
    desk.click("Reset")
    wait(1s)
    desk.click("Start the clock")
    stale = Server.race_clock.tap(id_of(bo), race, first_zero, FinishTime { tenths: 400 })
    expect starter.send(stale) fails e and e.message == "The clock has been reset meanwhile."
    expect starter.send(Server.race_clock.reset(race, first_zero)) fails e and e.kind is :invalid
  })
}

test "a running clock outlasts a restart and a second press, and a second tap changes nothing" {
  play(() => {
    Fleet { race, starter, bo, .. } = sprint()
    zero = started(starter, race)
    kill()
    scenarios.start([])
    expect started(starter, race) fails e and e.message == "This race has already begun."
    starter.send(Server.race_clock.tap(id_of(bo), race, zero, FinishTime { tenths: 400 }))
    again = Server.race_clock.tap(id_of(bo), race, zero, FinishTime { tenths: 410 })
    expect starter.send(again) fails e and e.message == "That boat already has a result."
    expect starter.send(Server.race_clock.reset(race, zero)) fails e
      and e.message.starts_with("This race has results")
  })
}

test "a resident can't work the clock, or withdraw while it runs" {
  play(() => {
    Fleet { race, starter, ann, .. } = sprint()
    expect started(ann, race) fails e and e.kind is :forbidden
    zero = started(starter, race)
    expect ann.send(Server.race_clock.reset(race, zero)) fails e and e.kind is :forbidden
    expect ann.send(Server.race_clock.tap(id_of(ann), race, zero, FinishTime {
      tenths: 300,
    })) fails e and e.message == "Only the starter can enter a finish."

    expect ann.send(Server.entries.withdraw(race, id_of(ann))) fails e and e.kind is :invalid
  })
}

test "the clock needs a published list, and calling off the race stops it" {
  play(() => {
    Fleet { race, starter, .. } = sprint()
    expect started(starter, scheduled(starter)) fails e and e.kind is :invalid
    _ = started(starter, race)
    call_off_race(starter, race)
    starter.send(Server.races.put_back_on(race))
    expect starter.send(Server.sheets.one(race)).stage is :published
  })
}

test "a race isn't called off by a starter who hasn't seen that its clock has started"
    with test_tabs {
  play(() => {
    Fleet { race, starter, .. } = sprint()
    tab = starter.open_tab("/races/{race}")
    tab.click("Manage this race")
    tab.click("Call off the race")
    zero = started(starter, race)
    wait(2s)
    tab.click("Call it off")
    expect starter.send(Server.sheets.one(race)).clock_zero == zero
  })
}

type Stop = reset | call_off

test "however a running clock is stopped, the starter was warned, and had seen that very run"
    with test_tabs {
  set_time_limit(3m)
  (stop, is_restarted) = (each(Stop.all), each(true, false))
  play(() => {
    Fleet { race, starter, .. } = sprint()
    first_zero = started(starter, race)
    tab = starter.open_tab(if stop is :reset { "/races/{race}/desk" } else { "/races/{race}" })
    if stop is :call_off { tab.click("Manage this race") }
    tab.click(if stop is :reset { "Reset the clock" } else { "Call off the race" })
    is_warned = tab.has_text(css("dialog"), "will be lost")

    tab.set_network(:offline)
    if is_restarted {
      starter.send(Server.race_clock.reset(race, first_zero))
      wait(1s)
      _ = started(starter, race)
    }

    tab.click(if stop is :reset { "Reset" } else { "Call it off" })
    tab.set_network(:ok)
    wait(5s)
    expect (starter.send(Server.sheets.one(race)).clock_zero is not none) == is_restarted
    expect is_warned
  })
}
