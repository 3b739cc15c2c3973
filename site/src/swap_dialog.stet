// Swaps one boat's finish with another's.
import calls
import widgets/dialog
import ../../share/timing { clock_in_tenths }
import ../../src/finishes
import ../../src/sheets { Line }

pub view SwapDialog(race_id: Text, line: Line, lines: List<Line>, on.close) {
  live others =
    lines.filter(it => it.paddler_id != line.paddler_id and it.outcome is some(:finished(_)))

  <dialog.Dialog aria-label="Swap two finishes" on.close={on.close()}>
    if line.outcome is some(:finished(tenths)) {
      <h2>"Swap {line.paddler}'s {clock_in_tenths(tenths)} with"</h2>
      <ul class="list">
        for other in @others {
          <SwapRow race_id={race_id} line={line} other={other} on.swap={on.close()}/>
        }
      </ul>
      if @others.is_empty() { <p class="empty">"No other boat has a finish."</p> }
    } else {
      <h2>"{line.paddler} no longer has a finish"</h2>
    }
    <footer><button on.click={on.close()}>"Cancel"</button></footer>
  </dialog.Dialog>
}

view SwapRow(race_id: Text, line: Line, other: Line, on.swap) {
  live decision = calls.deciding_on((line.outcome, other.outcome))

  <li>
    <div>
      {other.paddler}
      if other.outcome is some(:finished(tenths)) { <small>{clock_in_tenths(tenths)}</small> }
    </div>
    <button
      aria-label="Swap with {other.paddler}"
      on.click={
        await Server.finishes.swap(race_id, line.paddler_id, other.paddler_id, @decision.seen)
        await on.swap()
      }
    >
      "Swap"
    </button>
  </li>
}
