// Tells a finger that taps a boat from one that's scrolling. A browser only cancels a touch that
// drags the page, and not one that stops it from gliding, or a sideways swipe.
import browser

// A glide's last steps come far apart, but a tap half a second after them has to count.
const time_to_settle = 300ms

// In pixels, from where the finger landed.
const max_slip = 30.0

data Finger { x: F64, y: F64, is_scrolling: Bool }

pub helper scroll_guard() {
  var scrolled_at: MonotonicTime? = none

  // They're kept until the next touch begins, since a click comes after its finger has lifted.
  var fingers = Map<Int, Finger>()

  pub fn is_tap(lift: PointerEvent) -> Bool { @fingers.get(lift.id)?.is_scrolling == false }

  // A click from a key or a screen reader has no count.
  pub fn is_from_scrolling(click: PointerEvent) -> Bool {
    click.click_count > 0 and @fingers.any((_, finger) => finger.is_scrolling)
  }

  fn land(event: browser.PointerEvent) {
    if event.is_primary { @fingers.clear() }
    if event.pointer_type != "touch" { return }
    is_scrolling = @scrolled_at is some(at) and Clock.monotonic() - at < time_to_settle
    @fingers[event.pointer_id] = Finger { x: event.client_x, y: event.client_y, is_scrolling }
  }

  fn follow(event: browser.PointerEvent) {
    if edit @fingers.get(event.pointer_id) is some(finger) {
      slip = (event.client_x - finger.x).hypot(event.client_y - finger.y)
      if slip > max_slip { finger.is_scrolling = true }
    }
  }

  task listen {
    window.on_scroll(_ => @scrolled_at = Clock.monotonic())

    // A page that's zoomed in moves without scrolling.
    window.visual_viewport?.on_scroll(_ => @scrolled_at = Clock.monotonic())
    window.on_pointerdown(event => land(event), capture: true)
    window.on_pointermove(event => follow(event), capture: true)
    window.on_pointerup(event => follow(event), capture: true)
    await sleep(forever)
  }
}
