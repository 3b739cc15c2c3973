// "Boat across", which stays at the foot of the window for as long as a race is on the clock.
import ../../share/timing { Tenths, clock_in_tenths }
import ../../src/sheets { Sheet }
import ./server_clock { race_timer }
import ./timing_button { TimingButton }
import ./unsaved { is_on_its_way, record_press, unsaved_presses }

pub view AcrossBar(
  sheet: Sheet,
  zero: Moment,
  timer: race_timer,
  is_naming: Bool,
  on.naming: Bool,
) {
  live waiting = sheet.results.unnamed
  live unsaved = unsaved_presses(sheet.id)
  live stuck = @unsaved.count(it => not is_on_its_way(:press(it)))

  <div class="across">
    <p role="status">
      if @stuck > 0 {
        <a class="danger" href="#unsaved-presses">"{@stuck} not saved. See what to do"</a>
      } else if @unsaved.last() is some(press) {
        "Saving {clock_in_tenths(press.tenths)}"
      } else if @waiting.last() is some(crossing) {
        "{@waiting.size} to name, up to {clock_in_tenths(crossing.finish)}"
      } else {
        "Time each bow now, and name it later"
      }
    </p>
    <AcrossButton timer={timer} on.cross={record_press(sheet.id, zero, value)}/>
    <button disabled={@waiting.is_empty() and not is_naming} on.click={on.naming(not is_naming)}>
      if is_naming { "Back to the clock" } else { "Name them" }
    </button>
  </div>
}

// A stray crossing can be discarded, so even a finger that's scrolling counts. One that lands
// before 0:01 doesn't, since no boat can have crossed by then.
view AcrossButton(timer: race_timer, on.cross: Tenths) {
  live is_open = timer.tenths is some(tenths) and Tenths.of(tenths) is not none and tenths >= 10

  <TimingButton
    class="sunny"
    timer={timer}
    is_open={@is_open}
    guard={none}
    takes_early_finger={false}
    on.time={on.cross(value)}
  >
    "Boat across"
  </TimingButton>
}
