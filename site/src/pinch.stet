// Two fingers zoom the page, and mark nothing.
import browser
import ./drag

// This has to hear every press on the page. Two fingers are a pinch wherever the second one lands,
// and once the first has dragged, the browser zooms without canceling it.
pub fn call_off_for_pinch(event: PointerEvent) {
  if is_extra_finger(event) and drag.is_by_finger { drag.call_off() }
}

// Stet's event doesn't say whether another finger is down, but the browser's own does: a finger is
// only primary if it landed while no other was on the screen.
pub fn is_extra_finger(event: PointerEvent) -> Bool {
  event.touch and browser.event_of(event.handle)?.as<browser.PointerEvent>()?.is_primary == false
}
