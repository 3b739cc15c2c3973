// Who may do what. Every resident may read everything about the races, so a query only has to take
// a `User`. A mutation asks here before it changes anything, and `State.rules` stops one that
// forgets.
import calls
import error
import server/backend { Tx }
import ../share/craft { Craft }
import ./history
import ./roles
import ./start_list { Start, StartList }
import ./state { Race, State, UserName }

// `task` finishes the refusal, as in "Only the starter can enter a finish."
pub fn check_starter(tx: Tx, task: Str) {
  if not roles.is_starter(tx.role) { fail calls.forbidden("Only the starter can {task}.") }
}

pub fn check_self_or_starter(tx: Tx, paddler_id: Str, task: Str) {
  if paddler_id != tx.user_id { check_starter(tx, task) }
}

// A race that's on the calendar. A screen that's open on any other shows the refusal instead.
pub fn race(db: State, id: Str) -> Race {
  found = db.races.get(id) else fail calls.not_found("There's no such race.")
  if found.is_removed {
    fail calls.not_found("This race was removed from the calendar.")
  }

  found
}

// Published starts never disappear, and only a published race has finishes or crossings.
pub fn race_that_can_be_removed(db: State, id: Str) -> Race {
  found = race(db, id)
  if db.start_lists.has(id) {
    fail calls.invalid(
      "This race can't be removed, because its start list is published. Its starts and any results have to stay."
    )
  }

  found
}

pub fn race_that_is_on(db: State, id: Str) -> Race {
  found = race(db, id)
  if found.is_called_off { fail calls.invalid("This race has been called off.") }
  found
}

// The published list of a race that's on.
pub fn published_list(db: State, race_id: Str) -> StartList {
  _ = race_that_is_on(db, race_id)
  db.start_lists.get(race_id) else fail calls.invalid("The start list isn't published yet.")
}

// A boat's published start, in a race that's on.
pub fn start(db: State, race_id: Str, paddler_id: Str) -> Start {
  list = published_list(db, race_id)
  list.start_of(paddler_id) else fail calls.not_found("That boat isn't on the start list.")
}

pub fn check_estimate_is_needed(db: State, paddler_id: Str, craft: Craft) {
  if history.has_outgrown_estimate(db, paddler_id, craft) {
    fail calls.invalid("There are three times in that craft now, so an estimate wouldn't be used.")
  }
}

pub fn paddler_name(db: State, id: Str) -> UserName {
  db.names.get(id) else fail calls.not_found("There's no such paddler.")
}

// Someone may keep a name that they already share, as they may in older data. The failure is an
// `error.Error`, since that's all that the change which adds a member can fail with.
pub fn check_name_is_free(db: State, paddler_id: Str, name: Str) {
  if not db.has_name(paddler_id, name) and db.another_has_name(paddler_id, name) {
    refusal = error.bad_request("There's already a paddler with that name. Try adding an initial.")
    fail error.with_field(refusal, "name")
  }
}
