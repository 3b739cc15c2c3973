// Each press of "Boat across" is kept on the device until the server has it, as a boat's tap is.
import json { Json }
import storage
import uuid
import uuid { Uuid }
import widgets/dialog
import ../../share/timing { FinishTime, Tenths, clock_in_tenths }
import ../../src/crossings

// `zero` says which run of the clock it was read from. The `id` makes it safe to send again.
pub data Press { key id: Uuid, race_id: Text, zero: Moment, tenths: Tenths }
pub Press is Json

data Presses { all: List<Press> = [] }
Presses is Json

live kept = storage.slot("presses", Presses {}, area: :unsent)
var refusals = Map<Uuid, Text>()

pub fn record(race_id: Str, zero: Moment, tenths: Tenths) {
  press = Press { id: uuid.v4(Random.bytes(16)), race_id, zero, tenths }
  @kept.change(it => it.all.push(copy press))
  send(press)
}

pub fn unsaved_presses(race_id: Str) -> List<Press> {
  @kept.value.all.filter(it => it.race_id == race_id)
}

pub fn Press.is_on_its_way(self) -> Bool { Server.crossings.press.pending_for(@id) is not none }

// With `overlap`, the page would drop a press that came within half a second of another.
action send(press: Press) {
  queue if running for press

  time = FinishTime { tenths: press.tenths }
  await Server.crossings.press(press.id, press.race_id, press.zero, time) catch refusal {
    @refusals[press.id] = refusal.message
    return
  }

  forget(press)
}

fn forget(press: Press) {
  @kept.change(it => it.all.retain(other => other.id != press.id))
}

action discard(press: Press) {
  skip if running

  question = "Discard your press at {clock_in_tenths(press.tenths)}?"
  if await dialog.confirm(question, accept: "Discard it", is_destructive: true) { forget(press) }
}

// Nothing is sent again unasked, since another starter may have timed the same boats meanwhile.
pub view UnsavedPresses(race_id: Text) {
  live stuck = unsaved_presses(race_id).filter(it => not it.is_on_its_way())

  if not @stuck.is_empty() { <StuckPresses race_id={race_id} presses={@stuck}/> }
}

view StuckPresses(race_id: Text, presses: List<Press>) {
  live saved_ids = Server.crossings.saved_ids(race_id)
  live saved = presses.filter(it => @saved_ids?.has("{it.id}") == true)

  // These got through with no reply.
  task forget_saved {
    restart on @saved

    for press in copy @saved { forget(press) }
  }

  <section class="card unsaved-taps" id="unsaved-presses" role="alert">
    <h2>"{presses.size.with_noun("press isn't", "presses aren't")} saved"</h2>
    <div>
      <button class="primary" on.click={for press in presses { send(press) }}>
        "Save these presses"
      </button>
    </div>
    <ul class="list">
      for press in presses {
        reading = clock_in_tenths(press.tenths)
        <li>
          <div>
            "A boat crossed at {reading}."
            if @refusals.get(press.id) is some(reason) { <small>{reason}</small> }
          </div>
          <button
            class="ghost small"
            aria-label="Discard the press at {reading}"
            on.click={discard(press)}
          >
            "Discard"
          </button>
        </li>
      }
    </ul>
  </section>
}
