// The calendar of races, which the starter keeps.
import calls { Edit, Seen }
import server/backend { Staff, Tx, User }
import ../share/craft { Craft }
import ./access
import ./progress
import ./progress { Stage }
import ./sheets
import ./sheets { Sheet }
import ./state { Race, State }

pub type Details = state.Details

// A start is only given here once it's published.
pub type Part = not_entered | signed_up | leaving_at(Int) | withdrawn

// `boats` leaves out those that withdrew. There are no `winners` or `spread` until the race is
// over.
pub data Listing {
  key id: Text,
  details: Details,
  stage: Stage,
  boats: Int,
  my_part: Part,
  winners: List<Text> = [],
  spread: Int? = none,
}

// Gives the earliest race first.
export query list(user: User, db: State) -> List<Listing> {
  claim succeeds and result.all_distinct(it => it.id)
  claim succeeds and every id: Text {
    result.any(it => it.id == id) == (db.races.has(id) and not db.is_removed(id))
  }

  claim succeeds
    and every it in result { has_its_winners(db, it) and has_own_start(db, user.id, it) }

  claim succeeds and every it in result {
    if progress.has_waiting_crossing(db, it.id) {
      it.stage is not :finished and it.winners.is_empty()
    }
  }

  ids = db.races.all().keys().filter(id => not db.is_removed(id))
  listings = ids.map(id => listing(db, id, user.id))
  listings.sorted_by(it => it.details.starts_at)
}

// Every open calendar runs this again after each save. So it has no sheet for an unpublished race,
// which would go through each entrant's whole record.
fn listing(db: State, id: Str, reader_id: Str) -> Listing {
  claim succeeds == (db.races.has(id) and not db.is_removed(id))
  claim if succeeds {
    result.id == id and has_its_winners(db, result) and has_own_start(db, reader_id, result)
  }

  claim if succeeds and progress.has_waiting_crossing(db, id) { result.stage is not :finished }

  race = access.race(db, id)
  stage = progress.stage(db, id, race)
  my_part = part(db, id, reader_id)
  if not db.start_lists.has(id) {
    return Listing { id, details: race.details, stage, boats: db.sign_ups(id).size, my_part }
  }

  sheet = sheets.sheet(db, id)
  is_over = stage is :finished
  Listing {
    id,
    details: race.details,
    stage,
    boats: sheet.lines.count(it => it.outcome != :withdrawn),
    my_part,
    winners: if is_over { sheet.results.winners } else { [] },
    spread: if is_over { sheet.results.closeness?.spread } else { none },
  }
}

fn part(db: State, race_id: Str, paddler_id: Str) -> Part {
  if db.outcomes.get((race_id, paddler_id)) == :withdrawn { return :withdrawn }
  if db.start_of(race_id, paddler_id) is some(start) { return :leaving_at(start.leaves_at) }
  if db.entries.has((race_id, paddler_id)) { :signed_up } else { :not_entered }
}

export mutation schedule(edit db: State, edit tx: Tx, details: Details) -> Text {
  access.check_starter(tx, "schedule a race")
  check_is_ahead(details.starts_at, tx.now)
  id = tx.new_id()
  db.races.insert(id, Race { details })
  id
}

export mutation change(edit db: State, edit tx: Tx, id: Text, details: Edit<Details>) -> Details {
  access.check_starter(tx, "change a race")
  race = access.race(db, id)
  changed = details.over(race.details)

  // Once a race has been run, its date is a record that may need correcting.
  is_moved = changed.starts_at != race.details.starts_at
  if is_moved and not progress.stage(db, id, race).has_begun() {
    check_is_ahead(changed.starts_at, tx.now)
  }

  db.races.put(id, Race { ..race, details: changed })
  changed
}

// This stops the clock for good, so `zero` says which run of it the starter saw, if any.
export mutation call_off(edit db: State, edit tx: Tx, id: Text, zero: Seen<Moment?>) {
  claim if succeeds { (old db).races.row(id)?.clock_zero == zero.value }

  access.check_starter(tx, "call off a race")
  race = access.race(db, id)
  if progress.has_results(db, id) {
    fail calls.invalid("This race has results. Clear those before you call it off.")
  }

  zero.check_unchanged(race.clock_zero, message: "The race clock has just been started or reset.")
  db.races.put(id, Race { ..race, is_called_off: true, clock_zero: none })
}

export mutation put_back_on(edit db: State, edit tx: Tx, id: Text) {
  access.check_starter(tx, "put a race back on")
  db.races.put(id, Race { ..access.race(db, id), is_called_off: false })
}

// What a starter confirms before removing a race. `boats` has each paddler and craft, so that one
// boat in place of another counts as a change.
pub data Removal { name: Text, starts_at: Moment, boats: List<(Text, Craft)> }

// A race that can't be removed is refused here too, so that the starter isn't asked in vain.
export query removal(_: Staff, db: State, id: Text) -> Removal {
  removal_of(db, id, access.race_that_can_be_removed(db, id))
}

fn removal_of(db: State, id: Str, race: Race) -> Removal {
  Removal { name: race.details.name, starts_at: race.details.starts_at, boats: db.sign_ups(id) }
}

export mutation remove(edit db: State, edit tx: Tx, id: Text, seen: Seen<Removal>) {
  claim if succeeds { db.is_removed(id) }
  claim if (old db).is_removed(id) {
    identical(db, old db)
  } else if succeeds {
    describes(old db, id, seen.value)
  }

  // Nobody loses a place in another race, a name, an estimate or a time.
  claim db.races.differs_only_at(old db.races, id)
  claim identical(db, State { ..old db, races: db.races })

  access.check_starter(tx, "remove a race")
  if db.is_removed(id) { return }
  race = access.race_that_can_be_removed(db, id)
  seen.check_unchanged(
    removal_of(db, id, race),
    message: "This race or its boats have just changed, so it wasn't removed. Please look again.",
  )
  db.races.put(id, Race { ..race, is_removed: true })
}

fn check_is_ahead(starts_at: Moment, now: Moment) {
  if starts_at < now {
    fail calls.invalid("That time has already passed.", field: "starts_at")
  }
}

// ## What the claims mean by listing what's saved

// A listing names nobody until the race is over, and then those whom the race's own screen does.
spec fn has_its_winners(db: State, listing: Listing) -> Bool {
  race = db.races.row(listing.id) else return false
  if not progress.is_over(db, listing.id, race) { return listing.winners.is_empty() }
  any sheet: Sheet {
    sheets.is_sheet_of(db, listing.id, sheet) and listing.winners == sheet.results.winners
  }
}

spec fn has_own_start(db: State, reader_id: Str, listing: Listing) -> Bool {
  if db.outcomes.row((listing.id, reader_id)) == :withdrawn { return listing.my_part is :withdrawn }
  match db.start_lists.row(listing.id)?.start_of(reader_id) {
    some(start) => listing.my_part == :leaving_at(start.leaves_at)
    none => listing.my_part is :signed_up | :not_entered
  }
}

// ## What the claims mean by the race that the starter confirmed

spec fn describes(db: State, id: Str, shown: Removal) -> Bool {
  race = db.races.row(id) else return false
  shown.name == race.details.name
    and shown.starts_at == race.details.starts_at
    and shown.boats.all_distinct(it => it.0)
    and every boat: (Text, Craft) {
      shown.boats.has(boat) == (db.entries.row((id, boat.0)) == boat.1)
    }
}
