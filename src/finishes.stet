// The starter's record of what became of each boat. Any of it can be corrected later.
import calls { Edit, Seen }
import server/backend { Tx }
import ../share/timing { FinishTime, clock }
import ./access
import ./placing
import ./start_list { Start }
import ./state { State }

pub type Outcome = state.Outcome

// Enters or corrects a reading of the race clock. A blank takes the finish away.
export mutation enter(
  edit db: State,
  edit tx: Tx,
  race_id: Text,
  paddler_id: Text,
  time: Edit<FinishTime?>,
) -> FinishTime? {
  // The finish that the starter is shown as saved is that boat's, and no other boat's changes.
  claim if succeeds {
    db.outcomes.row((race_id, paddler_id))?.finish() == result?.tenths
  }

  claim db.outcomes.differs_only_at(old db.outcomes, (race_id, paddler_id))

  // It's also the one that they typed.
  claim if succeeds {
    was = (old db).outcomes.row((race_id, paddler_id))?.finish()
    result == time.over(was.map(tenths => FinishTime { tenths }))
  }

  access.check_starter(tx, "enter a finish")
  start = access.start(db, race_id, paddler_id)
  saved = db.outcomes.get((race_id, paddler_id))?.finish().map(tenths => FinishTime { tenths })
  typed = time.over(saved)
  if typed != saved {
    save(edit db, race_id, start, typed.map(it => Outcome.finished(it.tenths)))
  }

  typed
}

// Says that a boat didn't start or didn't finish. With none, it's back on the water.
export mutation mark(
  edit db: State,
  edit tx: Tx,
  race_id: Text,
  paddler_id: Text,
  seen: Seen<Outcome?>,
  outcome: Outcome?,
) {
  claim if succeeds {
    (old db).outcomes.row((race_id, paddler_id)) == seen.value
      and db.outcomes.row((race_id, paddler_id)) == outcome
  }

  claim db.outcomes.differs_only_at(old db.outcomes, (race_id, paddler_id))

  access.check_starter(tx, "enter a finish")
  start = access.start(db, race_id, paddler_id)
  seen.check_unchanged(db.outcomes.get((race_id, paddler_id)))
  save(edit db, race_id, start, outcome)
}

pub fn save(edit db: State, race_id: Str, start: Start, outcome: Outcome?) {
  if outcome is some(:finished(finish)) and placing.time_on_water(start.leaves_at, finish) is none {
    fail calls.invalid(
      "This boat left at {clock(start.leaves_at)}, so its finish has to be later than that."
    )
  }

  match outcome {
    some(known) => db.outcomes.put((race_id, start.boat.paddler_id), known)
    none => db.outcomes.remove((race_id, start.boat.paddler_id))
  }
}
