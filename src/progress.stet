// How far along a race is. That follows from what's been saved, so the starter has nothing to keep
// in step.
import ./state { Race, State }

pub type Stage = signing_up | published | racing | finished | called_off

pub fn stage(db: State, id: Str, race: Race) -> Stage {
  if race.is_called_off { return :called_off }
  list = db.start_lists.get(id) else return :signing_up
  if race.clock_zero is none and not has_results(db, id) { return :published }
  if db.outcomes.count_under(id) < list.starts.size { :racing } else { :finished }
}

pub fn Stage.has_begun(self) -> Bool { self is :racing | :finished }

pub fn has_results(db: State, id: Str) -> Bool {
  // The mutations and the rules that check them both call this, so it has a claim of its own.
  claim result == any paddler_id: Text {
    db.outcomes.row((id, paddler_id)) is some(:finished(_) | :did_not_finish)
  }

  rows = db.outcomes.all().under(id).to_list()
  prove every (key, outcome) in rows { db.outcomes.row((id, key.1)) == outcome }
  rows.any(((_, outcome)) => outcome != :withdrawn)
}
