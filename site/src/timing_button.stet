// A button that takes a reading of the race clock: a boat's own, or "Boat across".
//
// Boats finish together, and a browser sends no click while two fingers are down. So a finger is
// timed as it lands, and counts when it lifts. A mouse or a key is timed by its click.
import ../../share/timing { Tenths }
import ./scroll_guard { scroll_guard }
import ./server_clock { race_timer }

// With a `guard`, a finger that's scrolling doesn't count. With `takes_early_finger`, one that
// lands before the button opens is timed by its click, and otherwise it's ignored.
pub view TimingButton(
  timer: race_timer,
  is_open: Bool,
  guard: scroll_guard?,
  takes_early_finger: Bool,
  on.time: Tenths,
  children: view(),
  ...button,
) {
  var landed_at = Map<Int, Tenths>()  // by finger
  var is_by_finger = false

  fn land(event: PointerEvent) {
    @is_by_finger = event.touch and (is_open or not takes_early_finger)
    if event.touch and is_open and timer.read() is some(tenths) { @landed_at[event.id] = tenths }
  }

  fn lift(event: PointerEvent) {
    tenths = @landed_at.swap_remove(event.id) else return
    if guard?.is_tap(event) != false { on.time(tenths) }
  }

  fn click(event: PointerEvent) {
    // A lone finger also sends a click. One from a key or a screen reader has no count.
    if @is_by_finger and event.click_count > 0 { return }
    if guard?.is_from_scrolling(event) == true { return }
    if timer.read() is some(tenths) { on.time(tenths) }
  }

  <button
    disabled={not is_open}
    on.pointerdown={land(event)}
    on.pointercancel={_ = @landed_at.swap_remove(event.id)}
    on.pointerup={lift(event)}
    on.click={click(event)}
    ...
  >
    children()
  </button>
}
