// What the server now says of a race or a paddler, in a form that's easy to compare.
import server/scenarios { TestClient }
import ../../share/craft { Craft }
import ../../share/timing { clock, clock_in_tenths }
import ../estimates { Estimate }
import ../paddlers
import ../sheets { Line }

pub fn estimate(reader: TestClient, paddler_id: Str, craft: Craft = :kayak) -> Estimate {
  copy reader.send(Server.paddlers.profile(paddler_id)).standings[Int(craft)].estimate
}

// Each boat's name and start, as in "Ann 420".
pub fn starts(reader: TestClient, race_id: Str) -> List<Text> {
  reader.send(Server.sheets.one(race_id)).lines.map(it => "{it.paddler} {it.leaves_at}")
}

pub fn line_of(reader: TestClient, race_id: Str, name: Str) -> Line {
  lines = reader.send(Server.sheets.one(race_id)).lines
  lines.first_where(it => it.paddler == name) else panic("not on the list")
}

pub fn zero_of(reader: TestClient, race_id: Str) -> Moment {
  reader.send(Server.sheets.one(race_id)).clock_zero else panic("the clock isn't running")
}

// The readings that wait, earliest first.
pub fn waiting(reader: TestClient, race_id: Str) -> List<Text> {
  results = reader.send(Server.sheets.one(race_id)).results
  results.unnamed.map(it => clock_in_tenths(it.finish))
}

// Each finisher's place, name, finish and time, as in "1 Ann 24:40.0 17:40".
pub fn finishers(reader: TestClient, race_id: Str) -> List<Text> {
  results = reader.send(Server.sheets.one(race_id)).results
  results.finishers.map(
    it => "{it.place} {it.paddler} {clock_in_tenths(it.finish)} {clock(it.seconds)}"
  )
}

// Each saved finish with its place, as in "1 Bo".
pub fn places(reader: TestClient, race_id: Str) -> List<Text> {
  results = reader.send(Server.sheets.one(race_id)).results
  results.finishers.map(it => "{it.place} {it.paddler}")
}

// The readings that wait, without their tenths, since a finger takes time to land.
pub fn seconds_waiting(reader: TestClient, race_id: Str) -> List<Text> {
  waiting(reader, race_id).map(it => Text(it.cut('.').0))
}
