// The calendar of races, which the starter keeps.
import calls { Edit }
import server/backend { Tx, User }
import ./access
import ./progress
import ./progress { Stage }
import ./sheets
import ./sheets { Sheet }
import ./state { Race, State }

pub type Details = state.Details

// A start is only given here once it's published.
pub type Part = not_entered | signed_up | leaving_at(Int) | withdrawn

// `boats` leaves out those that withdrew. There are no `winners` or `spread` until the race is
// over.
pub data Listing {
  key id: Text,
  details: Details,
  stage: Stage,
  boats: Int,
  my_part: Part,
  winners: List<Text>,
  spread: Int?,
}

// Gives the earliest race first.
export query list(user: User, db: State) -> List<Listing> {
  listings = db.races.all().keys().map(id => listing(sheets.sheet(db, id), part(db, id, user.id)))
  listings.sorted_by(it => it.details.starts_at)
}

fn listing(sheet: Sheet, my_part: Part) -> Listing {
  is_over = sheet.stage is :finished
  Listing {
    id: sheet.id,
    details: sheet.details,
    stage: sheet.stage,
    boats: sheet.lines.count(it => it.outcome != :withdrawn) + sheet.unrated.size,
    my_part,
    winners: if is_over { sheet.results.winners } else { [] },
    spread: if is_over { sheet.results.closeness?.spread } else { none },
  }
}

fn part(db: State, race_id: Str, paddler_id: Str) -> Part {
  if db.outcomes.get((race_id, paddler_id)) == :withdrawn { return :withdrawn }
  if db.start_of(race_id, paddler_id) is some(start) { return :leaving_at(start.leaves_at) }
  if db.entries.has((race_id, paddler_id)) { :signed_up } else { :not_entered }
}

export mutation schedule(edit db: State, edit tx: Tx, details: Details) -> Text {
  access.check_starter(tx, "schedule a race")
  check_is_ahead(details.starts_at, tx.now)
  id = tx.new_id()
  db.races.insert(id, Race { details })
  id
}

export mutation change(edit db: State, edit tx: Tx, id: Text, details: Edit<Details>) -> Details {
  access.check_starter(tx, "change a race")
  race = access.race(db, id)
  changed = details.over(race.details)

  // Once a race has been run, its date is a record that may need correcting.
  is_moved = changed.starts_at != race.details.starts_at
  if is_moved and not progress.stage(db, id, race).has_begun() {
    check_is_ahead(changed.starts_at, tx.now)
  }

  db.races.put(id, Race { ..race, details: changed })
  changed
}

export mutation set_called_off(edit db: State, edit tx: Tx, id: Text, is_called_off: Bool) {
  access.check_starter(tx, "call off a race, or put it back on")
  race = access.race(db, id)
  if is_called_off and progress.has_results(db, id) {
    fail calls.invalid("This race has results. Clear those before you call it off.")
  }

  clock_zero = if is_called_off { none } else { race.clock_zero }
  db.races.put(id, Race { ..race, is_called_off, clock_zero })
}

fn check_is_ahead(starts_at: Moment, now: Moment) {
  if starts_at < now {
    fail calls.invalid("That time has already passed.", field: "starts_at")
  }
}
