// How far along a race is. That follows from what's been saved, so the starter has nothing to keep
// in step.
import ./state { Race, State }

pub type Stage = signing_up | published | racing | finished | called_off

pub fn stage(db: State, id: Str, race: Race) -> Stage {
  if race.is_called_off { return :called_off }
  list = db.start_lists.get(id) else return :signing_up
  if race.clock_zero is none and not has_results(db, id) { return :published }
  if db.outcomes.count_under(id) < list.starts.size { :racing } else { :finished }
}

pub fn Stage.has_begun(self) -> Bool { self is :racing | :finished }

pub fn has_results(db: State, id: Str) -> Bool {
  db.outcomes.all().under(id).values().any(it => it != :withdrawn)
}
