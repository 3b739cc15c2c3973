// How far along a race is. That follows from what's been saved, so the starter has nothing to keep
// in step.
import ./state { Race, State }

pub type Stage = signing_up | published | racing | finished | called_off

pub fn stage(db: State, id: Str, race: Race) -> Stage {
  claim (result is :called_off) == race.is_called_off
  claim (result is :signing_up) == (not race.is_called_off and db.start_lists.row(id) is none)
  claim (result is :finished) == is_over(db, id, race)

  if race.is_called_off { return :called_off }
  list = db.start_lists.get(id) else return :signing_up
  if race.clock_zero is none and not has_results(db, id) { return :published }
  if has_waiting_crossing(db, id) { return :racing }
  if list.starts.all(it => db.outcomes.has((id, it.boat.paddler_id))) { :finished } else { :racing }
}

// The race has begun, no crossing waits, and every boat on its list has finished, failed to finish
// or withdrawn.
pub spec fn is_over(db: State, id: Str, race: Race) -> Bool {
  list = db.start_lists.row(id) else return false
  not race.is_called_off
    and (race.clock_zero is not none or has_results(db, id))
    and not has_waiting_crossing(db, id)
    and every start in list.starts { db.outcomes.row((id, start.boat.paddler_id)) is not none }
}

pub fn Stage.has_begun(self) -> Bool { self is :racing | :finished }

pub fn has_results(db: State, id: Str) -> Bool {
  // The mutations and the rules that check them both call this, so it has a claim of its own.
  claim result
    == (has_waiting_crossing(db, id) or any paddler_id: Text {
      db.outcomes.row((id, paddler_id)) is some(:finished(_) | :did_not_finish)
    })

  for row in db.outcomes.all().under(id) {
    if row.value() != :withdrawn {
      prove db.outcomes.row((id, row.key().1)) == row.value()
      return true
    }
  }

  has_waiting_crossing(db, id)
}

pub fn has_waiting_crossing(db: State, id: Str) -> Bool {
  claim result == any crossing_id: Text { db.crossings.row((id, crossing_id))?.fate == :waiting }

  for row in db.crossings.all().under(id) {
    if row.value().fate is :waiting {
      prove db.crossings.row((id, row.key().1)) == row.value()
      return true
    }
  }

  false
}
