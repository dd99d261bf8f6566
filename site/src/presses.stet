// Whether a press counts. The browser mostly decides that, by sending a click or not, and this has
// the three places where it has to be overruled or helped:
//
// - On the whole page, a press that began before a screen or a menu appeared does nothing on it.
//   The browser sees to that for a mouse, and Stet does for Enter. `watch_fingers` and
//   `ignore_held_space` see to fingers and Space.
// - On a button, the browser sends no click while another finger is down. So each `TapButton` has
//   `Taps`, which count a finger that comes down on it and lifts without having left it.
// - Outside the pause menu, that missing click would have closed it. So the menu asks
//   `is_tap_outside`.
import browser
import ./rules/vector { Vector }

// How far a finger may move outside the menu, in pixels, and still have tapped.
const tap_slack = 15.0

// The fingers that have come down since the screen appeared.
var fresh = Set<Int>()

pub fn forget_all() { @fresh = Set() }

// A finger that lifts clicks whatever is under it by then. Its end is sent only to the element
// where it began, which may have left the page, so that's where this listens.
pub fn watch_fingers(page: HTMLElement) {
  loop {
    start = await page.next_touchstart()
    for touch in start.changed_touches { @fresh.add(touch.identifier) }
    start.target_element?.on_touchend(end => ignore_if_stale(end), capture: true, once: true)
  }
}

fn ignore_if_stale(end: TouchEvent) {
  if end.changed_touches.any(touch => @fresh.has(touch.identifier)) { return }
  end.prevent_default()
  end.stop_immediate_propagation()
}

// Its repeats would arm whichever button has the focus by then.
pub fn ignore_held_space(event: KeyEvent) {
  if event.key == " " and event.repeat and not event.in_text_field { event.prevent_default() }
}

// For each finger that came down on one button, whether that's still a tap.
pub type Taps { fingers: Map<Int, Bool> = Map() }

pub fn Taps.new() -> Taps { Taps {} }

pub fn Taps.begin(edit self, event: TouchEvent) {
  // A lone touch that can't be canceled is stopping a scroll, and is left to the browser.
  if not event.cancelable and event.touches.size == 1 { return }
  for touch in event.changed_touches {
    if is_inside(touch, event) { @fingers[touch.identifier] = true }
  }
}

pub fn Taps.follow(edit self, event: TouchEvent) {
  for touch in event.changed_touches {
    if edit @fingers.get(touch.identifier) is some(is_tap) {
      is_tap = is_tap and is_inside(touch, event)
    }
  }
}

// Gives how many of the fingers that have lifted were taps.
pub fn Taps.end(edit self, event: TouchEvent) -> Int {
  @follow(event)
  var count = 0
  for touch in event.changed_touches {
    is_tap = @fingers.swap_remove(touch.identifier) else continue

    // Otherwise a lone finger's tap would go on to be a click as well.
    if event.cancelable { event.prevent_default() }
    if is_tap { count += 1 }
  }

  count
}

// A touch's events are sent to where it began, even if the finger has slid away.
fn is_inside(touch: Touch, event: TouchEvent) -> Bool {
  button = event.current_target?.as<HTMLElement>() else return false
  box = button.get_bounding_client_rect()
  box.left <= touch.client_x <= box.right and box.top <= touch.client_y <= box.bottom
}

// Both events are the dialog's, which also hears its backdrop.
pub fn is_tap_outside(down: PointerEvent, up: PointerEvent) -> Bool {
  is_inside = 0.0 <= down.x <= down.width and 0.0 <= down.y <= down.height
  slide = Vector(up.client_x - down.client_x, up.client_y - down.client_y).length()
  down.touch and down.id == up.id and down.target_is_self and not is_inside and slide <= tap_slack
}
