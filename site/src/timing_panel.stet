// The starter's clock, with a button to tap as each boat crosses the line.
import icons { Icon }
import widgets/dialog
import ../../share/timing { Tenths, clock, clock_in_tenths, earliest_finish }
import ../../src/race_clock
import ../../src/sheets { Line, Sheet }
import ./across_bar { AcrossBar }
import ./boat_order { boat_order }
import ./boats { Boat }
import ./clock_face { ClockFace, Turn }
import ./scroll_guard { scroll_guard }
import ./server_clock { race_timer }
import ./timing_button { TimingButton }
import ./unsaved { Tap, is_on_its_way, record_tap, unsaved_tap }

pub view StartPanel(race_id: Text) {
  <div class="headline">
    <hgroup>
      <h2>"Ready when you are"</h2>
      <p>
        "The clock counts down ten seconds, and then calls each boat. With your own stopwatch, just type in the finishes below."
      </p>
    </hgroup>
    <button class="sunny" on.click={await Server.race_clock.start(race_id)}>
      <Icon name={icons.play}/>"Start the clock"
    </button>
  </div>
}

pub view TimingPanel(sheet: Sheet, zero: Moment, is_naming: Bool, on.naming: Bool) {
  live timer = race_timer(zero)

  <div class="stack timing" hidden={is_naming}>
    <ClockFace lines={sheet.lines} tenths={@timer.tenths}/>
    <TapButtons race_id={sheet.id} lines={sheet.lines} zero={zero} timer={@timer}/>
    <ResetButton sheet={sheet} zero={zero}/>
  </div>
  <AcrossBar
    sheet={sheet}
    zero={zero}
    timer={@timer}
    is_naming={is_naming}
    on.naming={on.naming(value)}
  />
}

// A crossing only disables it, since taking it away would move the buttons under it.
view ResetButton(sheet: Sheet, zero: Moment) {
  if sheet.lines.all(it => it.outcome is none | some(:withdrawn)) {
    <div>
      <button
        class="ghost"
        disabled={not sheet.results.unnamed.is_empty()}
        on.click={
          if await dialog.confirm(
            "Reset the clock?",
            detail: "That's for a false start. The time on it will be lost.",
            accept: "Reset",
            is_destructive: true,
          ) {
            await Server.race_clock.reset(sheet.id, zero)
          }
        }
      >
        <Icon name={icons.rotate_ccw}/>"Reset the clock"
      </button>
    </div>
  }
}

view TapButtons(race_id: Text, lines: List<Line>, zero: Moment, timer: race_timer) {
  live order = boat_order(lines, lines.map(it => copy it.paddler_id))
  live turn = timer.tenths.map(it => Turn(lines, it.floor_div(10))) else Turn {}
  live guard = scroll_guard()

  <div class="taps" role="group" aria-label="Tap each boat as it finishes">
    for line in @order.boats {
      <TapButton
        race_id={race_id}
        line={line}
        zero={zero}
        timer={timer}
        turn={@turn}
        guard={@guard}
      />
    }
  </div>
}

// Scrolling must never give a boat a finish. This button can also open late in a race, as when a
// wrong finish is removed, so a finger that's a moment early counts.
view TapButton(
  race_id: Text,
  line: Line,
  zero: Moment,
  timer: race_timer,
  turn: Turn,
  guard: scroll_guard,
) {
  live unsaved = unsaved_tap(race_id, zero, line.paddler_id)
  live has_left = (timer.tenths else 0) >= earliest_finish(line.leaves_at)
  live is_open = @has_left and line.outcome is none and @unsaved is none
  live is_called = line.outcome is none and turn.called == line.leaves_at
  live is_next = line.outcome is none and turn.next == line.leaves_at

  // The boat may have been given an outcome while a finger was down.
  fn tap_at(tenths: Tenths) {
    if @is_open {
      record_tap(Tap { race_id, zero, paddler_id: line.paddler_id, tenths })
    }
  }

  <TimingButton
    class="plain tap {line.craft.name}"
    class.called={@is_called}
    class.next={@is_next}
    aria-label="Finish {line.paddler}"
    timer={timer}
    is_open={@is_open}
    guard={guard}
    takes_early_finger={true}
    on.time={tap_at(value)}
  >
    <strong><span>{line.paddler}</span></strong>
    <Boat craft={line.craft}/>
    <small>
      match line.outcome {
        some(:finished(tenths)) => "{clock_in_tenths(tenths)}"
        some(:did_not_finish) => "Didn't finish"
        some(:withdrawn) => "Withdrawn"
        none => if @unsaved is some(tap) {
          "{if is_on_its_way(:tap(tap)) { "Saving" } else { "Unsaved" }} {clock_in_tenths(tap.tenths)}"
        } else if @is_called {
          "Go!"
        } else if @is_next {
          "Next, at {clock(line.leaves_at)}"
        } else if @has_left {
          "Tap at the line"
        } else {
          "Off at {clock(line.leaves_at)}"
        }
      }
    </small>
  </TimingButton>
}
