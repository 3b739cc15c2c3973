// Races for a test to start from.
import server/scenarios { TestClient }
import ../../share/craft { Craft }
import ../../share/timing { CourseTime, Seconds }
import ../account { UserName }
import ../entries
import ../sheets
import ../start_list { Boat }
import ../walk_ups
import ./steps { enter_finish, entrant, give_crossing, press_at, publish_list, scheduled }
import ./users { signed_in }

// ## Residents

pub data Fleet { race: Text, starter: TestClient, ann: TestClient, bo: TestClient, cy: TestClient }

// Three residents who have signed up, with these estimates approved. Ann and Cy are in kayaks.
fn Fleet.new(ann_time: Str, bo_time: Str, cy_time: Str, bo_craft: Craft) -> Fleet {
  starter = signed_in("admin")
  race = scheduled(starter)
  ann = entrant(starter, race, "Ann", ann_time)
  bo = entrant(starter, race, "Bo", bo_time, bo_craft)
  cy = entrant(starter, race, "Cy", cy_time)
  Fleet { race, starter, ann, bo, cy }
}

fn Fleet.published(take self) -> Fleet {
  publish_list(@starter, @race)
  self
}

// Bo's rowboat leaves at 0:00, Cy at 3:30 and Ann at 7:00, and all are expected at 25:00.
pub fn signed_up_fleet() -> Fleet { Fleet("18:00", "25:00", "21:30", bo_craft: :rowboat) }

pub fn published_fleet() -> Fleet { signed_up_fleet().published() }

// A short race, since a page ticks all through one. Bo leaves at 0:00, and Ann and Cy at 0:20.
pub fn sprint() -> Fleet {
  Fleet("0:20", "0:40", "0:20", bo_craft: :rowboat).published()
}

// Bo leaves at 0:00, Cy at 5:00 and Ann at 7:00, and all are expected at 25:00.
pub fn bunch() -> Fleet {
  Fleet("18:00", "25:00", "20:00", bo_craft: :kayak).published()
}

// Ann has won at 24:40.0, with Bo at 24:40.6 and Cy at 24:43.2.
pub fn named_bunch() -> Fleet {
  fleet = bunch()
  press_at(fleet.starter, fleet.race, ["24:40.0", "24:40.6", "24:43.2"])
  for (time, name) in [("24:40.6", "Bo"), ("24:40.0", "Ann"), ("24:43.2", "Cy")] {
    give_crossing(fleet.starter, fleet.race, time, name)
  }

  fleet
}

// A published race on this day of March, between Ann's kayak and Bo's rowboat.
pub fn rematch(fleet: Fleet, day: Int) -> Text {
  race = scheduled(fleet.starter, "March {day}", day)
  fleet.ann.send(Server.entries.sign_up(race, :kayak, none))
  fleet.bo.send(Server.entries.sign_up(race, :rowboat, none))
  publish_list(fleet.starter, race)
  race
}

// Ann leaves at 7:00 in the races of March 6, 7 and 8, and takes 20:00, 17:00 and 17:30.
pub fn three_races(fleet: Fleet) -> List<Text> {
  ids: List<Text> = [copy fleet.race, rematch(fleet, 7), rematch(fleet, 8)]
  for i, finish in ["27:00", "24:00", "24:30"] {
    enter_finish(fleet.starter, ids[i], "Ann", finish)
  }

  ids
}

// This race is due at 10:00, an hour into the scene. Bo leaves at 0:00 and Ann at 7:00, and both
// are expected at 25:00.
pub data Pair { race: Text, due: Moment, starter: TestClient, ann: TestClient, bo: TestClient }

pub fn published_pair() -> Pair {
  starter = signed_in("admin")
  race = scheduled(starter, day: 1)
  (ann, bo) = (entrant(starter, race, "Ann", "18:00"), entrant(starter, race, "Bo", "25:00"))
  publish_list(starter, race)
  Pair { due: starter.send(Server.sheets.one(race)).details.starts_at, race, starter, ann, bo }
}

// ## Guests

// An unpublished race of guests in kayaks. Each is a name and the seconds that they're expected in.
pub fn race_of_guests(starter: TestClient, guests: [(Text, Int)]) -> Text {
  race = scheduled(starter)
  for (name, seconds) in guests {
    time = CourseTime { seconds: Seconds(seconds) }
    starter.send(Server.walk_ups.add_guest(race, UserName(name), :kayak, time))
  }

  race
}

// Returns the starter and the race.
pub fn published_guests(guests: [(Text, Int)]) -> (TestClient, Text) {
  starter = signed_in("admin")
  race = race_of_guests(starter, guests)
  publish_list(starter, race)
  (starter, race)
}

pub const dozen: List<Text> = [
  "Ann", "Bo", "Cy", "Di", "Ed", "Flo", "Gus", "Hal", "Ivy", "Jo", "Kit", "Lu",
]

// More than fit on a phone. Each is expected in 20:00, so all leave at 0:00.
pub fn twelve_boats() -> (TestClient, Text) {
  published_guests(dozen.map(it => (copy it, 20 * 60)))
}

// ## With no server

pub fn kayak(paddler_id: Str, expected: Seconds) -> Boat {
  Boat { paddler_id, craft: :kayak, basis: :estimate(expected) }
}
