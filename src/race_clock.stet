// The race clock, which every phone on the dock shows. It's optional, since the starter can use a
// stopwatch and type in its readings.
import calls
import server/backend { Now, Tx, User }
import ../share/timing { FinishTime }
import ./access
import ./finishes
import ./progress
import ./state { Race, State }

// This gives the first boat time to get ready.
const countdown = 10s

// A page sets its own clock by this, since a phone's may be wrong.
export query server_time(_: User, now: Now) -> Moment { now }

export mutation start(edit db: State, edit tx: Tx, race_id: Text) {
  access.check_starter(tx, "start the clock")
  race = access.race_that_is_on(db, race_id)
  stage = progress.stage(db, race_id, race)
  if stage is :signing_up { fail calls.invalid("The start list isn't published yet.") }
  if stage.has_begun() { fail calls.invalid("This race has already begun.") }
  db.races.put(race_id, Race { ..race, clock_zero: tx.now + countdown })
}

// For a false start. Here and below, `zero` says which run of the clock the starter was watching.
export mutation reset(edit db: State, edit tx: Tx, race_id: Text, zero: Moment) {
  access.check_starter(tx, "reset the clock")
  race = running_race(db, race_id, zero)
  if progress.has_results(db, race_id) {
    fail calls.invalid("This race has results. Clear those before you reset the clock.")
  }

  db.races.put(race_id, Race { ..race, clock_zero: none })
}

// `time` is what the clock showed at the tap, so a slow connection costs the paddler nothing. A
// second tap never replaces the first.
export mutation tap(
  edit db: State,
  edit tx: Tx,
  paddler_id: Text,
  race_id: Text,
  zero: Moment,
  time: FinishTime,
) {
  claim if succeeds {
    (old db).outcomes.row((race_id, paddler_id)) is none
      and db.outcomes.row((race_id, paddler_id)) == :finished(time.tenths)
  }

  claim db.outcomes.differs_only_at(old db.outcomes, (race_id, paddler_id))

  access.check_starter(tx, "enter a finish")
  _ = running_race(db, race_id, zero)
  boat_start = access.start(db, race_id, paddler_id)
  if db.outcomes.has((race_id, paddler_id)) {
    fail calls.invalid("That boat already has a result.")
  }

  finishes.save(edit db, race_id, boat_start, :finished(time.tenths))
}

pub fn running_race(db: State, race_id: Str, zero: Moment) -> Race {
  race = access.race_that_is_on(db, race_id)
  if race.clock_zero != zero { fail calls.invalid("The clock has been reset meanwhile.") }
  race
}
