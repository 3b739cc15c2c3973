// A finish can't be timed again, so each tap on a boat, and each press of "Boat across", is kept on
// the device until the server has it.
import json { Json }
import storage
import uuid
import uuid { Uuid }
import ../../share/timing { FinishTime, Tenths }
import ../../src/crossings
import ../../src/race_clock

// In both, `zero` says which run of the clock it was read from. A boat has only one finish, so a
// tap can't count twice. Two presses may have the same reading, so it takes an `id` to tell them
// apart.
pub data Tap { race_id: Text, zero: Moment, paddler_id: Text, tenths: Tenths }
pub Tap is Json

pub data Press { key id: Uuid, race_id: Text, zero: Moment, tenths: Tenths }
pub Press is Json

pub type Unsaved = tap(Tap) | press(Press)

// They're stored apart, since that's how phones already hold them.
data Taps { all: List<Tap> = [] }
Taps is Json

data Presses { all: List<Press> = [] }
Presses is Json

live kept_taps = storage.slot("taps", Taps {}, area: :unsent)
live kept_presses = storage.slot("presses", Presses {}, area: :unsent)
var refusals = Map<Unsaved, Text>()

pub fn record_tap(tap: Tap) {
  @kept_taps.change(it => it.all.push(copy tap))
  send(:tap(tap))
}

pub fn record_press(race_id: Str, zero: Moment, tenths: Tenths) {
  press = Press { id: uuid.v4(Random.bytes(16)), race_id, zero, tenths }
  @kept_presses.change(it => it.all.push(copy press))
  send(:press(press))
}

pub fn unsaved_taps(race_id: Str) -> List<Tap> {
  @kept_taps.value.all.filter(it => it.race_id == race_id)
}

pub fn unsaved_tap(race_id: Str, zero: Moment, paddler_id: Str) -> Tap? {
  copy @kept_taps.value.all.first_where(
    it => it.race_id == race_id and it.zero == zero and it.paddler_id == paddler_id
  )
}

pub fn unsaved_presses(race_id: Str) -> List<Press> {
  @kept_presses.value.all.filter(it => it.race_id == race_id)
}

pub fn is_on_its_way(item: Unsaved) -> Bool {
  match item {
    :tap(tap) => Server.race_clock.tap.pending_for(tap.paddler_id) is not none
    :press(press) => Server.crossings.press.pending_for(press.id) is not none
  }
}

// Why it wasn't saved when it was last sent.
pub fn refusal_of(item: Unsaved) -> Text? { copy @refusals.get(item) }

// With `overlap`, the page would drop a second press of one button that came within half a second.
pub action send(item: Unsaved) {
  queue if running for item

  await call_server(item) catch refusal {
    @refusals[item] = refusal.message
    return
  }

  forget(item)
}

fn call_server(item: Unsaved) {
  match item {
    :tap(Tap { race_id, zero, paddler_id, tenths }) =>
      await Server.race_clock.tap(paddler_id, race_id, zero, FinishTime { tenths })
    :press(Press { id, race_id, zero, tenths }) =>
      await Server.crossings.press(id, race_id, zero, FinishTime { tenths })
  }
}

pub fn forget(item: Unsaved) {
  match item {
    :tap(tap) => @kept_taps.change(it => it.all.retain(other => other != tap))
    :press(press) => @kept_presses.change(it => it.all.retain(other => other != press))
  }
}
