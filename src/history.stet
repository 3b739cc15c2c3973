// Finds a paddler's times. They're worked out from the finishes whenever they're needed, so a
// correction reaches every list that isn't published yet.
import ../share/craft { Craft }
import ../share/timing { Seconds }
import ./handicap
import ./handicap { Basis }
import ./placing
import ./state { State }

pub data Run { race_id: Text, raced_at: Moment, craft: Craft, seconds: Seconds }

// Gives the newest first, by the date of the race and not by when its finish was entered.
pub fn runs(db: State, paddler_id: Str) -> List<Run> {
  claim lists_the_record(db, paddler_id, none, result)

  keys = db.outcomes.all_with_key(it => it.paddler, paddler_id).keys()
  prove every race_id: Text {
    if db.outcomes.row((race_id, paddler_id)) is not none { keys.has((race_id, paddler_id)) }
  }

  prove keys.all_distinct(it => it.0)
  found = keys.filter_map(((race_id, _)) => run_in_race(db, race_id, paddler_id))
  prove every run: Run {
    if is_on_record(db, paddler_id, run) { found.has(run) }
  }

  sorted = found.sorted_by(it => (it.raced_at, it.race_id[..]))
  prove sorted.all_distinct(it => it.race_id)

  sorted.reversed()
}

fn run_in_race(db: State, race_id: Str, paddler_id: Str) -> Run? {
  claim every run: Run {
    (result == some(run)) == (run.race_id == race_id and is_on_record(db, paddler_id, run))
  }

  finish = try db.outcomes.get((race_id, paddler_id))?.finish()
  race = db.races.get(race_id) else panic("no race's row is ever deleted")
  start = db.start_of(race_id, paddler_id) else panic("every finish has a start")
  seconds = placing.time_on_water(start.leaves_at, finish) else panic("it finished after it left")
  Run { race_id, raced_at: race.details.starts_at, craft: start.boat.craft, seconds }
}

fn runs_in_craft(db: State, paddler_id: Str, craft: Craft) -> List<Run> {
  claim lists_the_record(db, paddler_id, craft, result)

  runs(db, paddler_id).filter(it => it.craft == craft)
}

pub fn times(db: State, paddler_id: Str, craft: Craft) -> List<Seconds> {
  runs_in_craft(db, paddler_id, craft).map(it => it.seconds)
}

pub fn basis(db: State, paddler_id: Str, craft: Craft) -> Basis? {
  // Any three times are the paddler's own, in this craft, and no newer one is passed over.
  claim if result is some(:times(last, second, third)) {
    any three: Three {
      are_latest(db, paddler_id, craft, three)
        and (last, second, third) == (three.last.seconds, three.second.seconds, three.third.seconds)
    }
  }

  // Otherwise they don't have three, and it's their approved estimate if they have that.
  claim if result is not some(:times(_, _, _)) {
    (every three: Three { not are_on_record(db, paddler_id, craft, three) })
      and result == db.approvals.row((paddler_id, craft.name)).map(it => Basis.estimate(it.seconds))
  }

  prove if runs_in_craft(db, paddler_id, craft)[..] is [last, second, third, ..] {
    are_latest(db, paddler_id, craft, Three { last, second, third })
  }

  handicap.basis(times(db, paddler_id, craft), db.approvals.get((paddler_id, craft.name))?.seconds)
}

pub fn expected(db: State, paddler_id: Str, craft: Craft) -> Seconds? {
  basis(db, paddler_id, craft)?.expected()
}

pub fn has_outgrown_estimate(db: State, paddler_id: Str, craft: Craft) -> Bool {
  basis(db, paddler_id, craft) is some(:times(_, _, _))
}

// ## What the claims mean by a paddler's record

// Whether the saved rows give the paddler this time, on this date and in this craft.
spec fn is_on_record(db: State, paddler_id: Str, run: Run) -> Bool {
  some(:finished(finish)) = db.outcomes.row((run.race_id, paddler_id)) else return false
  race = db.races.row(run.race_id) else return false
  start = db.start_lists.row(run.race_id)?.start_of(paddler_id) else return false
  run.raced_at == race.details.starts_at
    and run.craft == start.boat.craft
    and run.seconds == (finish + 5) / 10 - start.leaves_at
}

// Of two races at the same time, the one that was scheduled later counts as newer.
spec fn is_newer(a: Run, b: Run) -> Bool {
  a.raced_at > b.raced_at or (a.raced_at == b.raced_at and a.race_id > b.race_id)
}

// With no craft, a run in any of them counts.
spec fn counts(db: State, paddler_id: Str, craft: Craft?, run: Run) -> Bool {
  is_on_record(db, paddler_id, run) and (craft is none or craft == run.craft)
}

// The list has each run that counts and no other, newest first.
spec fn lists_the_record(db: State, paddler_id: Str, craft: Craft?, list: [Run]) -> Bool {
  (every run in list { counts(db, paddler_id, craft, run) })
    and (every run: Run {
      if counts(db, paddler_id, craft, run) { list.has(run) }
    })
    and every j in 0..list.size {
      every i in 0..j { is_newer(list[i], list[j]) }
    }
}

spec data Three { last: Run, second: Run, third: Run }

spec fn are_on_record(db: State, paddler_id: Str, craft: Craft, three: Three) -> Bool {
  counts(db, paddler_id, craft, three.last)
    and counts(db, paddler_id, craft, three.second)
    and counts(db, paddler_id, craft, three.third)
    and is_newer(three.last, three.second)
    and is_newer(three.second, three.third)
}

spec fn are_latest(db: State, paddler_id: Str, craft: Craft, three: Three) -> Bool {
  are_on_record(db, paddler_id, craft, three) and every other: Run {
    if counts(db, paddler_id, craft, other) and is_newer(other, three.third) {
      other == three.last or other == three.second
    }
  }
}
