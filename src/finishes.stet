// The starter's record of what became of each boat. Any of it can be corrected later.
import calls { Edit, Seen }
import server/backend { Tx }
import ../share/timing { FinishTime, clock, clock_in_tenths }
import ./access
import ./account
import ./placing
import ./start_list { Start }
import ./state { State }

pub type Outcome = state.Outcome

// Enters or corrects a reading of the race clock. A blank takes the finish away.
export mutation enter(
  edit db: State,
  edit tx: Tx,
  race_id: Text,
  paddler_id: Text,
  time: Edit<FinishTime?>,
) -> FinishTime? {
  // The finish that the starter is shown as saved is that boat's, and no other boat's changes.
  claim if succeeds {
    db.outcomes.row((race_id, paddler_id))?.finish() == result?.tenths
  }

  claim db.outcomes.differs_only_at(old db.outcomes, (race_id, paddler_id))

  // It's also the one that they typed.
  claim if succeeds {
    was = (old db).outcomes.row((race_id, paddler_id))?.finish()
    result == time.over(was.map(tenths => FinishTime { tenths }))
  }

  access.check_starter(tx, "enter a finish")
  start = access.start(db, race_id, paddler_id)
  saved = db.outcomes.get((race_id, paddler_id))?.finish().map(tenths => FinishTime { tenths })
  typed = time.over(saved)
  if typed != saved {
    save(edit db, race_id, start, typed.map(it => Outcome.finished(it.tenths)))
  }

  typed
}

// Says that a boat didn't start or didn't finish. With none, it's back on the water.
export mutation mark(
  edit db: State,
  edit tx: Tx,
  race_id: Text,
  paddler_id: Text,
  seen: Seen<Outcome?>,
  outcome: Outcome?,
) {
  claim if succeeds {
    (old db).outcomes.row((race_id, paddler_id)) == seen.value
      and db.outcomes.row((race_id, paddler_id)) == outcome
  }

  claim db.outcomes.differs_only_at(old db.outcomes, (race_id, paddler_id))

  access.check_starter(tx, "enter a finish")
  start = access.start(db, race_id, paddler_id)
  seen.check_unchanged(db.outcomes.get((race_id, paddler_id)))
  save(edit db, race_id, start, outcome)
}

// Gives each of two boats the other's finish. `seen` has their outcomes, in the same order.
export mutation swap(
  edit db: State,
  edit tx: Tx,
  race_id: Text,
  first_id: Text,
  second_id: Text,
  seen: Seen<(Outcome?, Outcome?)>,
) {
  spec first_key = (race_id, first_id)
  spec second_key = (race_id, second_id)
  claim if succeeds {
    seen.value is (some(:finished(_)), some(:finished(_)))
      and ((old db).outcomes.row(first_key), (old db).outcomes.row(second_key)) == seen.value
      and (db.outcomes.row(second_key), db.outcomes.row(first_key)) == seen.value
  }

  claim every key: (Text, Text) {
    key == first_key or key == second_key or db.outcomes.row(key) == (old db).outcomes.row(key)
  }

  access.check_starter(tx, "swap two finishes")
  (first, second) = (access.start(db, race_id, first_id), access.start(db, race_id, second_id))
  seen.check_unchanged(
    (db.outcomes.get((race_id, first_id)), db.outcomes.get((race_id, second_id)))
  )
  if first_id == second_id { fail calls.invalid("Choose another boat to swap with.") }
  swap_in(edit db, race_id, first, seen.value.1)
  swap_in(edit db, race_id, second, seen.value.0)
}

// A swap is about two boats, so its refusal says which one left too late.
fn swap_in(edit db: State, race_id: Str, start: Start, outcome: Outcome?) {
  finish = outcome?.finish() else fail calls.invalid("Both boats need a finish to swap.")
  if placing.time_on_water(start.leaves_at, finish) is none {
    name = account.name_of(db, start.boat.paddler_id)
    fail calls.invalid(
      "{name} left at {clock(start.leaves_at)}, so can't have finished at {clock_in_tenths(finish)}."
    )
  }

  save(edit db, race_id, start, outcome)
}

pub fn save(edit db: State, race_id: Str, start: Start, outcome: Outcome?) {
  if outcome is some(:finished(finish)) and placing.time_on_water(start.leaves_at, finish) is none {
    fail calls.invalid(
      "This boat left at {clock(start.leaves_at)}, so its finish has to be later than that."
    )
  }

  match outcome {
    some(known) => db.outcomes.put((race_id, start.boat.paddler_id), known)
    none => db.outcomes.remove((race_id, start.boat.paddler_id))
  }
}
