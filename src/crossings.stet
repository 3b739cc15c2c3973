// A crossing is a reading of the race clock with no name yet. Boats are meant to arrive together,
// so the starter catches the times first, and says whose they were afterwards.
import calls { Seen }
import uuid { Uuid }
import server/backend { Staff, Tx }
import ../share/timing { FinishTime, Tenths }
import ./access
import ./account
import ./finishes
import ./race_clock
import ./state { Crossing, Fate, Outcome, State }

// A press of "Boat across", on the run of the clock that `zero` names. The device picks the `id`,
// so a press that it sends again is known, whatever has become of the crossing since.
export mutation press(
  edit db: State,
  edit tx: Tx,
  id: Uuid,
  race_id: Text,
  zero: Moment,
  time: FinishTime,
) {
  spec key = (race_id, "{id}")
  claim if succeeds { db.crossings.row(key)?.tenths == time.tenths }
  claim db.crossings.differs_only_at(old db.crossings, key)
  claim if (old db).crossings.row(key) is some(saved) { db.crossings.row(key) == saved }

  access.check_starter(tx, "record a crossing")
  if db.crossings.get((race_id, "{id}")) is some(saved) {
    if saved.tenths == time.tenths { return }
    fail calls.invalid("That press was saved with another reading.")
  }

  _ = race_clock.running_race(db, race_id, zero)
  add(edit db, race_id, "{id}", time.tenths)
}

// Tells a device which of the presses that it had no reply to were saved.
export query saved_ids(_: Staff, db: State, race_id: Text) -> List<Text> {
  db.crossings.all().under(race_id).keys().map(it => copy it.1)
}

// Saves a reading that was typed, and returns the crossing's id.
export mutation enter(edit db: State, edit tx: Tx, race_id: Text, time: FinishTime) -> Text {
  claim if succeeds { adds_one(old db, db, (race_id, result), time.tenths) }

  access.check_starter(tx, "record a crossing")
  id = tx.new_id()
  add(edit db, race_id, id, time.tenths)
  id
}

// Makes the crossing that boat's finish. A reading never changes, so here and below the id says all
// that the starter saw of it.
export mutation give(edit db: State, edit tx: Tx, id: Text, race_id: Text, paddler_id: Text) {
  claim if succeeds {
    settles_one(old db, db, (race_id, id), :given_to(paddler_id))
      and (old db).outcomes.row((race_id, paddler_id)) is none
      and db.outcomes.row((race_id, paddler_id))?.finish()
        == db.crossings.row((race_id, id))?.tenths
  }

  claim db.outcomes.differs_only_at(old db.outcomes, (race_id, paddler_id))

  access.check_starter(tx, "name a crossing")
  start = access.start(db, race_id, paddler_id)
  tenths = waiting_reading(db, race_id, id)
  if db.outcomes.has((race_id, paddler_id)) {
    fail calls.invalid("That boat already has a result.")
  }

  finishes.save(edit db, race_id, start, :finished(tenths))
  db.crossings.put((race_id, id), Crossing { tenths, fate: :given_to(paddler_id) })
}

export mutation discard(edit db: State, edit tx: Tx, id: Text, race_id: Text) {
  claim if succeeds { settles_one(old db, db, (race_id, id), :discarded) }
  claim identical(db.outcomes, old db.outcomes)

  access.check_starter(tx, "discard a crossing")
  tenths = waiting_reading(db, race_id, id)
  db.crossings.put((race_id, id), Crossing { tenths, fate: :discarded })
}

// Turns a boat's finish into a crossing, and returns that one's id. It's always a new one, so a
// starter whose screen still shows an earlier crossing can't name it by mistake.
export mutation take_name_off(
  edit db: State,
  edit tx: Tx,
  race_id: Text,
  paddler_id: Text,
  seen: Seen<Outcome?>,
) -> Text {
  claim if succeeds {
    (old db).outcomes.row((race_id, paddler_id)) == seen.value
      and db.outcomes.row((race_id, paddler_id)) is none
      and seen.value is some(:finished(tenths))
      and adds_one(old db, db, (race_id, result), tenths)
  }

  claim db.outcomes.differs_only_at(old db.outcomes, (race_id, paddler_id))

  access.check_starter(tx, "take the name off a finish")
  start = access.start(db, race_id, paddler_id)
  seen.check_unchanged(db.outcomes.get((race_id, paddler_id)))
  tenths = seen.value?.finish() else fail calls.invalid("That boat has no finish.")
  id = tx.new_id()
  add(edit db, race_id, id, tenths)
  finishes.save(edit db, race_id, start, none)
  id
}

fn waiting_reading(db: State, race_id: Str, id: Str) -> Tenths {
  crossing = db.crossings.get((race_id, id)) else fail calls.not_found("There's no such crossing.")
  match crossing.fate {
    :waiting => crossing.tenths
    :given_to(paddler_id) =>
      fail calls.invalid("That crossing was already given to {account.name_of(db, paddler_id)}.")
    :discarded => fail calls.invalid("That crossing was already discarded.")
  }
}

fn add(edit db: State, race_id: Str, id: Str, tenths: Tenths) {
  _ = access.published_list(db, race_id)
  if tenths < 10 { fail calls.invalid("A crossing can't be before 0:01.") }
  db.crossings.insert((race_id, id), Crossing { tenths, fate: :waiting })
}

// ## What the claims mean

// A new crossing waits at this reading, and no other has changed.
spec fn adds_one(before: State, after: State, key: (Text, Text), tenths: Tenths) -> Bool {
  before.crossings.row(key) is none
    and after.crossings.row(key) == Crossing { tenths, fate: :waiting }
    and after.crossings.differs_only_at(before.crossings, key)
}

// A crossing that waited has met this fate at the same reading, and no other has changed.
spec fn settles_one(before: State, after: State, key: (Text, Text), fate: Fate) -> Bool {
  was = before.crossings.row(key) else return false
  was.fate is :waiting
    and after.crossings.row(key) == Crossing { tenths: was.tenths, fate }
    and after.crossings.differs_only_at(before.crossings, key)
}
