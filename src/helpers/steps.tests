// Each step of running a race, sent to the server as the page would send it.
import calls { Edit, Seen }
import time
import uuid { Uuid }
import server/scenarios { TestClient }
import ../../share/craft { Craft }
import ../../share/timing { CourseTime, FinishTime }
import ../crossings
import ../entries
import ../estimates
import ../finishes
import ../publishing
import ../race_clock
import ../races { Removal }
import ../sheets
import ../state { Details, Outcome }
import ./readouts { estimate, line_of, zero_of }
import ./users { id_of, joined }

// ## The calendar

// A scene starts on March 1, 2027. This race is at 10:00 on a later day of that month.
pub fn details(name: Str, day: Int) -> Details {
  starts_at = time.parse("2027-03-{day.zero_pad(2)}T10:00:00Z") else panic("no such day")
  Details { name, starts_at, notes: "" }
}

pub fn scheduled(starter: TestClient, name: Str = "Spring Pursuit", day: Int = 6) -> Text {
  starter.send(Server.races.schedule(details(name, day)))
}

pub fn call_off_race(starter: TestClient, id: Str) {
  zero = starter.send(Server.sheets.one(id)).clock_zero
  starter.send(Server.races.call_off(id, Seen.of(zero)))
}

pub fn removal_seen(starter: TestClient, id: Str) -> Seen<Removal> {
  Seen.of(starter.send(Server.races.removal(id)))
}

pub fn remove_race(starter: TestClient, id: Str) {
  starter.send(Server.races.remove(id, removal_seen(starter, id)))
}

// ## The start list

pub fn course_time(text: Str) -> CourseTime { CourseTime.read(text) else panic("not a time") }

pub fn approve_time(starter: TestClient, paddler_id: Str, time: Str, craft: Craft = :kayak) {
  seen = Seen.of(estimate(starter, paddler_id, craft))
  starter.send(Server.estimates.approve(seen, course_time(time)))
}

// A new resident who has signed up, with an estimate that's approved.
pub fn entrant(
  starter: TestClient,
  race_id: Str,
  name: Str,
  time: Str,
  craft: Craft = :kayak,
) -> TestClient {
  resident = joined(name)
  approve_time(starter, id_of(resident), time, craft)
  resident.send(Server.entries.sign_up(race_id, craft, none))
  resident
}

pub fn publish_list(starter: TestClient, race_id: Str) {
  lines = starter.send(Server.sheets.one(race_id)).lines
  starter.send(Server.publishing.publish(race_id, Seen.of(lines)))
}

// ## Finishes

// Starts the clock, and returns the moment at which it will read zero.
pub fn started(starter: TestClient, race_id: Str) -> Moment {
  starter.send(Server.race_clock.start(race_id))
  zero_of(starter, race_id)
}

pub fn enter_finish(starter: TestClient, race_id: Str, name: Str, time: Str) {
  line = line_of(starter, race_id, name)
  change =
    Edit.of(line.outcome?.finish().map(tenths => FinishTime { tenths }), FinishTime.read(time))
  _ = starter.send(Server.finishes.enter(race_id, line.paddler_id, change))
}

pub fn mark_boat(starter: TestClient, race_id: Str, name: Str, outcome: Outcome?) {
  line = line_of(starter, race_id, name)
  starter.send(Server.finishes.mark(race_id, line.paddler_id, Seen.of(line.outcome), outcome))
}

pub fn swap_finishes(starter: TestClient, race_id: Str, first_name: Str, second_name: Str) {
  (first, second) = (line_of(starter, race_id, first_name), line_of(starter, race_id, second_name))
  seen = Seen.of((first.outcome, second.outcome))
  starter.send(Server.finishes.swap(race_id, first.paddler_id, second.paddler_id, seen))
}

// ## Crossings

pub fn reading(time: Str) -> FinishTime { FinishTime.read(time) else panic("not a reading") }

pub fn press_id(number: u64) -> Uuid { Uuid { high: 0, low: number } }

pub fn record_crossing(starter: TestClient, race_id: Str, time: Str) -> Text {
  starter.send(Server.crossings.enter(race_id, reading(time)))
}

// Starts the clock, and saves a press at each of these readings.
pub fn press_at(starter: TestClient, race_id: Str, times: [Str]) {
  zero = started(starter, race_id)
  for i, time in times {
    starter.send(Server.crossings.press(press_id(u64(i)), race_id, zero, reading(time)))
  }
}

fn waiting_id(starter: TestClient, race_id: Str, time: Str) -> Text {
  unnamed = starter.send(Server.sheets.one(race_id)).results.unnamed
  copy (unnamed.first_where(it => it.finish == reading(time).tenths) else panic("none waits")).id
}

pub fn give_crossing(starter: TestClient, race_id: Str, time: Str, name: Str) {
  paddler_id = line_of(starter, race_id, name).paddler_id
  starter.send(Server.crossings.give(waiting_id(starter, race_id, time), race_id, paddler_id))
}

pub fn discard_crossing(starter: TestClient, race_id: Str, time: Str) {
  starter.send(Server.crossings.discard(waiting_id(starter, race_id, time), race_id))
}

pub fn unname_finish(starter: TestClient, race_id: Str, name: Str) {
  line = line_of(starter, race_id, name)
  _ = starter.send(Server.crossings.take_name_off(race_id, line.paddler_id, Seen.of(line.outcome)))
}
