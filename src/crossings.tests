import server/scenarios { TestClient, kill, start }
import ./account { id_of, signed_in }
import ./entries { entrant }
import ./finishes { enter_finish }
import ./main { play }
import ./progress { Stage }
import ./publishing { Fleet, publish_list }
import ./race_clock { started }
import ./races { call_off_race, scheduled }
import ./sheets
import ./paddlers

with scenarios

// Bo leaves at 0:00, Cy at 5:00 and Ann at 7:00, and all are expected at 25:00.
pub fn bunch() -> Fleet {
  starter = signed_in("admin")
  race = scheduled(starter)
  ann = entrant(starter, race, "Ann", "18:00")
  bo = entrant(starter, race, "Bo", "25:00")
  cy = entrant(starter, race, "Cy", "20:00")
  publish_list(starter, race)
  Fleet { race, starter, ann, bo, cy }
}

fn reading(time: Str) -> FinishTime { FinishTime.read(time) else panic("not a reading") }

pub fn press_id(number: u64) -> Uuid { Uuid { high: 0, low: number } }

pub fn record_crossing(starter: TestClient, race_id: Str, time: Str) -> Text {
  starter.send(Server.crossings.enter(race_id, reading(time)))
}

fn stage(fleet: Fleet) -> Stage { fleet.ann.send(Server.sheets.one(fleet.race)).stage }

// ## Recording

test "a crossing is refused before 0:01, and in a race that's unpublished or called off" {
  play(() => {
    Fleet { race, starter, .. } = bunch()
    zero = started(starter, race)
    too_soon = "A crossing can't be before 0:01."
    expect record_crossing(starter, race, "0:00.9") fails e and e.message == too_soon
    early = Server.crossings.press(press_id(1), race, zero, reading("0:00.9"))
    expect starter.send(early) fails e and e.message == too_soon
    expect record_crossing(starter, scheduled(starter), "24:40") fails e
      and e.message == "The start list isn't published yet."

    call_off_race(starter, race)
    called_off = "This race has been called off."
    expect record_crossing(starter, race, "24:40") fails e and e.message == called_off
    late = Server.crossings.press(press_id(2), race, zero, reading("24:40"))
    expect starter.send(late) fails e and e.message == called_off

    starter.send(Server.races.put_back_on(race))
    expect starter.send(late) fails e and e.message == "The clock has been reset meanwhile."
    _ = record_crossing(starter, race, "0:01")
  })
}

test "while a crossing waits, the clock isn't reset and the race isn't called off" {
  play(() => {
    Fleet { race, starter, .. } = bunch()
    zero = started(starter, race)
    starter.send(Server.crossings.press(press_id(1), race, zero, reading("7:00.9")))
    expect starter.send(Server.race_clock.reset(race, zero)) fails e
      and e.message.starts_with("This race has results")
    expect call_off_race(starter, race) fails e and e.message.starts_with("This race has results")
  })
}

test "a typed crossing begins a race that has no clock and isn't due, even after a restart" {
  play(() => {
    Fleet { race, starter, ann, .. } = bunch()
    _ = record_crossing(starter, race, "24:40")
    kill()
    start([])
    expect ann.send(Server.entries.withdraw(race, id_of(ann))) fails e
      and e.message.starts_with("The race has begun")
    expect started(starter, race) fails e and e.message == "This race has already begun."
  })
}

test "a crossing that's saved late reopens a race that was over, and takes away its win" {
  play(() => {
    fleet = bunch()
    Fleet { race, starter, ann, .. } = copy fleet
    zero = started(starter, race)
    for (name, time) in [("Ann", "24:40"), ("Bo", "24:41"), ("Cy", "24:42")] {
      enter_finish(starter, race, name, time)
    }

    expect stage(fleet) is :finished and ann.send(Server.races.list())[0].winners == ["Ann"]
    starter.send(Server.crossings.press(press_id(1), race, zero, reading(each("24:39", "24:50"))))
    expect stage(fleet) is :racing and ann.send(Server.races.list())[0].winners.is_empty()
    expect ann.send(Server.paddlers.everyone()).all(it => it.wins == 0)
  })
}
