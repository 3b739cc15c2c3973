// "Boat across", which stays at the foot of the window for as long as a race is on the clock.
import ../../share/timing { Tenths, clock_in_tenths }
import ../../src/sheets { Sheet }
import ./stopwatch { stopwatch }
import ./unsaved { is_on_its_way, record_press, unsaved_presses }

pub view AcrossBar(sheet: Sheet, zero: Moment, watch: stopwatch, is_naming: Bool, on.naming: Bool) {
  live waiting = sheet.results.unnamed
  live unsaved = unsaved_presses(sheet.id)
  live stuck = @unsaved.count(it => not is_on_its_way(:press(it)))

  <div class="across">
    <p role="status">
      if @stuck > 0 {
        <a class="danger" href="#unsaved-presses">"{@stuck} not saved. See what to do"</a>
      } else if @unsaved.last() is some(press) {
        "Saving {clock_in_tenths(press.tenths)}"
      } else if @waiting.last() is some(crossing) {
        "{@waiting.size} to name, up to {clock_in_tenths(crossing.finish)}"
      } else {
        "Time each bow now, and name it later"
      }
    </p>
    <AcrossButton watch={watch} on.cross={record_press(sheet.id, zero, value)}/>
    <button disabled={@waiting.is_empty() and not is_naming} on.click={on.naming(not is_naming)}>
      if is_naming { "Back to the clock" } else { "Name them" }
    </button>
  </div>
}

// As on a boat's own button, a finger is timed as it lands, and counts when it lifts. Here several
// may be on the one button.
view AcrossButton(watch: stopwatch, on.cross: Tenths) {
  live is_open = watch.tenths is some(tenths) and Tenths.of(tenths) is not none and tenths >= 10
  var fingers = Map<Int, Tenths>()
  var is_by_finger = false

  <button
    class="sunny"
    disabled={not @is_open}
    on.pointerdown={
      @is_by_finger = event.touch
      if event.touch and @is_open and watch.read() is some(tenths) { @fingers[event.id] = tenths }
    }
    on.pointercancel={_ = @fingers.swap_remove(event.id)}
    on.pointerup={if @fingers.swap_remove(event.id) is some(tenths) { on.cross(tenths) }}
    on.click={
      // A lone finger also sends a click. One from a key or a screen reader has no count.
      is_counted = @is_by_finger and event.click_count > 0
      if not is_counted and watch.read() is some(tenths) { on.cross(tenths) }
    }
  >
    "Boat across"
  </button>
}
