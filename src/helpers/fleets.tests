// Races for a test to start from.
import server/scenarios { TestClient }
import ../../share/timing { Seconds }
import ../account { UserName }
import ../entries
import ../sheets
import ../start_list { Boat }
import ../walk_ups
import ./steps {
  course_time, enter_finish, entrant, give_crossing, press_at, publish_list, scheduled,
}
import ./users { signed_in }

// ## Residents

// Bo's rowboat leaves at 0:00, Cy at 3:30 and Ann at 7:00, and all are expected at 25:00.
pub data Fleet { race: Text, starter: TestClient, ann: TestClient, bo: TestClient, cy: TestClient }

pub fn signed_up_fleet() -> Fleet {
  starter = signed_in("admin")
  race = scheduled(starter)
  ann = entrant(starter, race, "Ann", "18:00")
  bo = entrant(starter, race, "Bo", "25:00", :rowboat)
  cy = entrant(starter, race, "Cy", "21:30")
  Fleet { race, starter, ann, bo, cy }
}

pub fn published_fleet() -> Fleet {
  fleet = signed_up_fleet()
  publish_list(fleet.starter, fleet.race)
  fleet
}

// A short race, since a page ticks all through one. Bo leaves at 0:00, and Ann and Cy at 0:20.
pub fn sprint() -> Fleet {
  starter = signed_in("admin")
  race = scheduled(starter)
  ann = entrant(starter, race, "Ann", "0:20")
  bo = entrant(starter, race, "Bo", "0:40", :rowboat)
  cy = entrant(starter, race, "Cy", "0:20")
  publish_list(starter, race)
  Fleet { race, starter, ann, bo, cy }
}

// Bo leaves at 0:00, Cy at 5:00 and Ann at 7:00, and all are expected at 25:00.
pub fn bunch() -> Fleet {
  starter = signed_in("admin")
  race = scheduled(starter)
  ann = entrant(starter, race, "Ann", "18:00")
  bo = entrant(starter, race, "Bo", "25:00")
  cy = entrant(starter, race, "Cy", "20:00")
  publish_list(starter, race)
  Fleet { race, starter, ann, bo, cy }
}

// Ann has won at 24:40.0, with Bo at 24:40.6 and Cy at 24:43.2.
pub fn named_bunch() -> Fleet {
  fleet = bunch()
  press_at(fleet.starter, fleet.race, ["24:40.0", "24:40.6", "24:43.2"])
  for (time, name) in [("24:40.6", "Bo"), ("24:40.0", "Ann"), ("24:43.2", "Cy")] {
    give_crossing(fleet.starter, fleet.race, time, name)
  }

  fleet
}

// A published race on this day of March, between Ann's kayak and Bo's rowboat.
pub fn rematch(fleet: Fleet, day: Int) -> Text {
  race = scheduled(fleet.starter, "March {day}", day)
  fleet.ann.send(Server.entries.sign_up(race, :kayak, none))
  fleet.bo.send(Server.entries.sign_up(race, :rowboat, none))
  publish_list(fleet.starter, race)
  race
}

// Ann leaves at 7:00 in the races of March 6, 7 and 8, and takes 20:00, 17:00 and 17:30.
pub fn three_races(fleet: Fleet) -> List<Text> {
  ids: List<Text> = [copy fleet.race, rematch(fleet, 7), rematch(fleet, 8)]
  for i, finish in ["27:00", "24:00", "24:30"] {
    enter_finish(fleet.starter, ids[i], "Ann", finish)
  }

  ids
}

// This race is due at 10:00, an hour into the scene. Bo leaves at 0:00 and Ann at 7:00, and both
// are expected at 25:00.
pub data Pair { race: Text, due: Moment, starter: TestClient, ann: TestClient, bo: TestClient }

pub fn published_pair() -> Pair {
  starter = signed_in("admin")
  race = scheduled(starter, day: 1)
  (ann, bo) = (entrant(starter, race, "Ann", "18:00"), entrant(starter, race, "Bo", "25:00"))
  publish_list(starter, race)
  Pair { due: starter.send(Server.sheets.one(race)).details.starts_at, race, starter, ann, bo }
}

// ## Guests

pub const dozen: List<Text> = [
  "Ann", "Bo", "Cy", "Di", "Ed", "Flo", "Gus", "Hal", "Ivy", "Jo", "Kit", "Lu",
]

// Each is expected in 20:00, so all leave at 0:00.
pub fn twelve_boats() -> (TestClient, Text) {
  starter = signed_in("admin")
  race = scheduled(starter)
  for name in dozen {
    starter.send(Server.walk_ups.add_guest(race, UserName(name), :kayak, course_time("20:00")))
  }

  publish_list(starter, race)
  (starter, race)
}

// ## With no server

pub fn kayak(paddler_id: Str, expected: Seconds) -> Boat {
  Boat { paddler_id, craft: :kayak, basis: :estimate(expected) }
}
