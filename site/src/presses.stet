// A press that began before a screen or a menu appeared does nothing on it. The browser sees to
// that for a mouse, and Stet does for Enter, which leaves fingers and Space.
import browser

// The fingers that have come down since the screen appeared.
var fresh = Set<Int>()

pub fn forget_all() { @fresh = Set() }

// A finger that lifts clicks whatever is under it by then. Its end is sent only to the element
// where it began, which may have left the page, so that's where this listens.
pub fn watch_fingers(page: HTMLElement) {
  loop {
    start = await page.next_touchstart()
    for touch in start.changed_touches { @fresh.add(touch.identifier) }
    start.target_element?.on_touchend(end => ignore_if_stale(end), capture: true, once: true)
  }
}

fn ignore_if_stale(end: TouchEvent) {
  if end.changed_touches.any(touch => @fresh.has(touch.identifier)) { return }
  end.prevent_default()
  end.stop_immediate_propagation()
}

// Its repeats would arm whichever button has the focus by then.
pub fn ignore_held_space(event: KeyEvent) {
  if event.key == " " and event.repeat and not event.in_text_field { event.prevent_default() }
}
