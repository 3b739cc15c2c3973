// A finish can't be timed again, so each tap is kept on the device until the server has it.
import json { Json }
import storage
import widgets/dialog
import ../../share/timing { FinishTime, Tenths, clock_in_tenths }
import ../../src/race_clock
import ../../src/sheets { Line, Sheet }

// `zero` says which run of the clock it was read from.
pub data Tap { race_id: Text, zero: Moment, paddler_id: Text, tenths: Tenths }
pub Tap is Json

data Taps { all: List<Tap> = [] }
Taps is Json

live kept = storage.slot("taps", Taps {}, area: :unsent)
var refusals = Map<Tap, Text>()

pub fn record(tap: Tap) {
  @kept.change(it => it.all.push(copy tap))
  send(tap)
}

pub fn unsaved_tap(race_id: Str, zero: Moment, paddler_id: Str) -> Tap? {
  copy @kept.value.all.first_where(
    it => it.race_id == race_id and it.zero == zero and it.paddler_id == paddler_id
  )
}

pub fn Tap.is_on_its_way(self) -> Bool {
  Server.race_clock.tap.pending_for(@paddler_id) is not none
}

action send(tap: Tap) {
  overlap if running

  time = FinishTime { tenths: tap.tenths }
  await Server.race_clock.tap(tap.paddler_id, tap.race_id, tap.zero, time) catch refusal {
    @refusals[tap] = refusal.message
    return
  }

  forget(tap)
}

fn forget(tap: Tap) { @kept.change(it => it.all.retain(other => other != tap)) }

// Nothing is sent again unasked, since another starter may have settled that boat meanwhile.
pub view UnsavedTaps(sheet: Sheet) {
  live taps = @kept.value.all.filter(it => it.race_id == sheet.id)
  live saved = @taps.filter(it => line_of(sheet, it)?.outcome == :finished(it.tenths))
  live stuck = @taps.filter(it => not @saved.has(it) and not it.is_on_its_way())

  // These got through with no reply, or have been typed in since.
  task forget_saved {
    restart on @saved

    for tap in copy @saved { forget(tap) }
  }

  if not @stuck.is_empty() {
    <section class="card unsaved-taps" role="alert">
      <h2>"{@stuck.size.with_noun("tap isn't", "taps aren't")} saved"</h2>
      <ul class="list">
        for tap in @stuck key (tap.paddler_id, tap.zero, tap.tenths) {
          if line_of(sheet, tap) is some(line) { <TapRow tap={tap} line={line}/> }
        }
      </ul>
      <div>
        <button class="primary" on.click={for tap in copy @stuck { send(tap) }}>
          "Save these taps"
        </button>
      </div>
    </section>
  }
}

view TapRow(tap: Tap, line: Line) {
  live reading = clock_in_tenths(tap.tenths)

  action discard() {
    skip if running

    question = "Discard {line.paddler}'s tap at {@reading}?"
    if line.outcome is not none
        or await dialog.confirm(question, accept: "Discard it", is_destructive: true) {
      forget(tap)
    }
  }

  <li>
    <div>
      "You tapped {line.paddler} at {@reading}."
      if @refusals.get(tap) is some(reason) { <small>{reason}</small> }
    </div>
    <button class="ghost small" aria-label="Discard {line.paddler}'s tap" on.click={discard()}>
      "Discard"
    </button>
  </li>
}

fn line_of(sheet: Sheet, tap: Tap) -> Line? {
  copy sheet.lines.first_where(it => it.paddler_id == tap.paddler_id)
}
