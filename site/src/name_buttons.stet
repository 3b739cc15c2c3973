// The boats that a crossing can be given to.
import ../../share/timing { clock, clock_in_tenths, earliest_finish }
import ../../src/crossings
import ../../src/results { Unnamed }
import ../../src/sheets { Line }
import ./boat_order { boat_order }
import ./scroll_guard { scroll_guard }

// Boats that were accounted for when the naming began are left out. The others keep their places
// when they can't be chosen, so that a second tap on one spot can't name a neighbor.
pub view NameButtons(lines: List<Line>, crossing: Unnamed?, on.choose: (Unnamed, Line)) {
  live order =
    boat_order(lines, lines.filter(it => it.outcome is none).map(it => copy it.paddler_id))
  live guard = scroll_guard()

  <div class="taps" role="group" aria-label="Tap the boat that crossed">
    for line in @order.boats {
      is_saving = Server.crossings.give.pending.any(it => it.args.paddler_id == line.paddler_id)
      if crossing is some(shown) and can_take(line, shown) and not is_saving {
        <button
          class="plain tap choice"
          aria-label="Give {clock_in_tenths(shown.finish)} to {line.paddler}"
          on.click={if not @guard.is_from_scrolling(event) { on.choose((shown, line)) }}
        >
          <strong><span>{line.paddler}</span></strong>
          <small>"Give it {clock_in_tenths(shown.finish)}"</small>
        </button>
      } else {
        <div class="tap choice">
          <strong><span>{line.paddler}</span></strong>
          <small>
            match line.outcome {
              some(:finished(tenths)) => "In at {clock_in_tenths(tenths)}"
              some(:did_not_finish) => "Didn't finish"
              some(:withdrawn) => "Withdrawn"
              none => if is_saving { "Saving" } else { "Off at {clock(line.leaves_at)}" }
            }
          </small>
        </div>
      }
    }
  </div>
  if @order.boats.is_empty() { <p class="empty">"Every boat is accounted for already."</p> }
}

fn can_take(line: Line, crossing: Unnamed) -> Bool {
  line.outcome is none and crossing.finish >= earliest_finish(line.leaves_at)
}
