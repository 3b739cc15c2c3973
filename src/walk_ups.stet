// The starter adds a boat for someone else: a neighbor who asks on the dock, or a guest with no
// account. That can be after the list is published, as long as no other start has to move, and the
// clock hasn't reached this one.
import calls
import server/backend { Tx }
import ../share/craft { Craft }
import ../share/timing { CourseTime, clock }
import ./access
import ./account { UserName }
import ./estimates
import ./history
import ./progress
import ./start_list { Boat, StartList }
import ./state { State }

// `estimate` is for a paddler with no expected time in this craft, and counts as approved.
export mutation add(
  edit db: State,
  edit tx: Tx,
  race_id: Text,
  paddler_id: Text,
  craft: Craft,
  estimate: CourseTime?,
) {
  claim if succeeds {
    match db.start_lists.row(race_id) {
      some(list) =>
        list.starts.any(it => it.boat.paddler_id == paddler_id and it.boat.craft == craft)
      none => db.entries.row((race_id, paddler_id)) == craft
    }
  }

  access.check_starter(tx, "add someone else's boat")
  name = access.paddler_name(db, paddler_id)
  if estimate is some(time) {
    if history.basis(db, paddler_id, craft) is not none {
      fail calls.invalid("{name} has just been given an expected time. Check it, and try again.")
    }

    estimates.save_approval(edit db, tx, paddler_id, craft, time.seconds)
  }

  add_boat(edit db, tx, race_id, paddler_id, craft)
}

export mutation add_guest(
  edit db: State,
  edit tx: Tx,
  race_id: Text,
  name: UserName,
  craft: Craft,
  estimate: CourseTime,
) {
  access.check_starter(tx, "add a guest")
  paddler_id = tx.new_id()
  access.check_name_is_free(db, paddler_id, name)
  db.names.insert(paddler_id, name)
  estimates.save_approval(edit db, tx, paddler_id, craft, estimate.seconds)
  add_boat(edit db, tx, race_id, paddler_id, craft)
}

fn add_boat(edit db: State, tx: Tx, race_id: Str, paddler_id: Str, craft: Craft) {
  race = access.race_that_is_on(db, race_id)
  if progress.stage(db, race_id, race) is :finished { fail calls.invalid("This race is over.") }
  basis = history.basis(db, paddler_id, craft)
    else fail calls.invalid("Say how long they'll take.", field: "estimate")
  match db.start_lists.get(race_id) {
    some(list) => {
      boat = Boat { paddler_id, craft, basis }
      db.start_lists.put(race_id, with_late_entry(list, boat, race.clock_zero, tx.now))
    }
    none if db.entries.has((race_id, paddler_id)) =>
      fail calls.invalid("They've already signed up for this race.")
    none => db.entries.insert((race_id, paddler_id), craft)
  }
}

fn with_late_entry(list: StartList, boat: Boat, clock_zero: Moment?, now: Moment) -> StartList {
  if list.start_of(boat.paddler_id) is not none {
    fail calls.invalid("They already have a start in this race.")
  }

  joined = list.joined_by(boat) else fail calls.invalid(
    "They'd have to leave before zero. A late entry has to be expected in {clock(list.finish_at)} or less."
  )

  // Otherwise their wait on the dock would count in their time.
  leaves_at = list.finish_at - boat.basis.expected()
  if clock_zero is some(zero) and zero + 1s * leaves_at <= now {
    fail calls.invalid(
      "Their start would have been {clock(leaves_at)}, which the race clock has already reached."
    )
  }

  joined
}
