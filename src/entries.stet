// Signing up for a race, and withdrawing from one.
import calls
import server/backend { Tx }
import ../share/craft { Craft }
import ../share/timing { CourseTime }
import ./access
import ./history
import ./progress
import ./roles
import ./state { State }

// Signing up again changes the craft. Someone who is new to a craft sends an `estimate` too.
export mutation sign_up(
  edit db: State,
  edit tx: Tx,
  race_id: Text,
  craft: Craft,
  estimate: CourseTime?,
) {
  claim if succeeds { db.entries.row((race_id, tx.user_id)) == craft }

  race = access.race_that_is_on(db, race_id)
  if db.start_lists.has(race_id) {
    fail calls.invalid("The start list is already published. Ask the starter about a late entry.")
  }

  if race.details.starts_at <= tx.now {
    fail calls.invalid(
      "Sign-ups closed when the race was due to start. Ask the starter to add you."
    )
  }

  key = (tx.user_id, craft.name)
  if estimate is some(time) {
    access.check_estimate_is_needed(db, tx.user_id, craft)
    db.suggestions.put(key, time.seconds)
  }

  if history.basis(db, tx.user_id, craft) is none and not db.suggestions.has(key) {
    fail calls.invalid("Say how long you think you'll take.", field: "estimate")
  }

  db.entries.put((race_id, tx.user_id), craft)
}

// A boat that withdraws from a published list keeps its place on it, so that nobody's start shifts.
export mutation withdraw(edit db: State, edit tx: Tx, race_id: Text, paddler_id: Text) {
  claim loses_no_result(old db, db)

  access.check_self_or_starter(tx, paddler_id, "withdraw someone else")
  _ = access.race_that_is_on(db, race_id)
  if db.start_lists.has(race_id) {
    check_is_yet_to_race(db, tx, race_id, paddler_id)
    db.outcomes.put((race_id, paddler_id), :withdrawn)
  } else {
    db.entries.remove((race_id, paddler_id))
  }
}

export mutation rejoin(edit db: State, edit tx: Tx, race_id: Text, paddler_id: Text) {
  claim loses_no_result(old db, db)

  access.check_self_or_starter(tx, paddler_id, "bring someone else back")
  check_is_yet_to_race(db, tx, race_id, paddler_id)
  db.outcomes.remove((race_id, paddler_id))
}

// Otherwise a paddler could dodge a fast time, by withdrawing before the starter had entered it.
// A stopwatch race may be under way from when it's due, and only the starter knows.
fn check_is_yet_to_race(db: State, tx: Tx, race_id: Str, paddler_id: Str) {
  _ = access.start(db, race_id, paddler_id)
  race = access.race(db, race_id)
  has_result = db.outcomes.get((race_id, paddler_id)) is some(:finished(_) | :did_not_finish)
  if has_result or progress.stage(db, race_id, race).has_begun() {
    fail calls.invalid("The race has begun, so that's now for the starter to record.")
  }

  if race.details.starts_at <= tx.now and not roles.is_starter(tx.role) {
    fail calls.invalid("The race is due, so tell the starter instead.")
  }
}

// `State.rules` lets a starter change any result, but one who presses a stale button doesn't mean
// to.
spec fn loses_no_result(before: State, after: State) -> Bool {
  every key: (Text, Text) {
    if before.outcomes.row(key) is some(:finished(_) | :did_not_finish) {
      after.outcomes.row(key) == before.outcomes.row(key)
    }
  }
}
