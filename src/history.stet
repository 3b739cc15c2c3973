// Finds a paddler's times. They're worked out from the finishes whenever they're needed, so a
// correction reaches every list that isn't published yet.
import ../share/craft { Craft }
import ../share/timing { Seconds }
import ./handicap
import ./handicap { Basis }
import ./placing
import ./state { State }

pub data Run { race_id: Text, raced_at: Moment, craft: Craft, seconds: Seconds }

// Gives the newest first, by the date of the race and not by when its finish was entered.
pub fn runs(db: State, paddler_id: Str) -> List<Run> {
  var found = List<Run>()
  for ((race_id, _), outcome) in db.outcomes.all_with_key(it => it.paddler, paddler_id).to_list() {
    :finished(finish) = outcome else continue
    race = db.races.get(race_id) else panic("no race is ever removed")
    start = db.start_of(race_id, paddler_id) else panic("every finish has a start")
    seconds = placing.time_on_water(start.leaves_at, finish) else panic("it finished after it left")
    found.push(Run { race_id, raced_at: race.details.starts_at, craft: start.boat.craft, seconds })
  }

  found.sorted_by(it => (it.raced_at, it.race_id[..])).reversed()
}

pub fn times(db: State, paddler_id: Str, craft: Craft) -> List<Seconds> {
  runs(db, paddler_id).filter(it => it.craft == craft).map(it => it.seconds)
}

pub fn basis(db: State, paddler_id: Str, craft: Craft) -> Basis? {
  handicap.basis(times(db, paddler_id, craft), db.approvals.get((paddler_id, craft.name))?.seconds)
}

pub fn expected(db: State, paddler_id: Str, craft: Craft) -> Seconds? {
  basis(db, paddler_id, craft)?.expected()
}

pub fn has_outgrown_estimate(db: State, paddler_id: Str, craft: Craft) -> Bool {
  basis(db, paddler_id, craft) is some(:times(_, _, _))
}
