// A button that any finger can tap. A browser sends no click while another finger is down.
import browser

pub view TapButton(children: view(), on.press, ...button) {
  // For each finger that came down on it, whether that's still a tap.
  var taps = Map<Int, Bool>()

  fn begin(event: TouchEvent) {
    // A lone touch that can't be canceled is stopping a scroll, and is left to the browser.
    if not event.cancelable and event.touches.size == 1 { return }
    for touch in event.changed_touches {
      if is_inside(touch, event) { @taps[touch.identifier] = true }
    }
  }

  fn follow(event: TouchEvent) {
    for touch in event.changed_touches {
      if edit @taps.get(touch.identifier) is some(is_tap) {
        is_tap = is_tap and is_inside(touch, event)
      }
    }
  }

  fn end(event: TouchEvent) {
    follow(event)
    for touch in event.changed_touches {
      is_tap = @taps.swap_remove(touch.identifier) else continue

      // Otherwise a lone finger's tap would go on to be a click as well.
      if event.cancelable { event.prevent_default() }
      if is_tap { on.press() }
    }
  }

  <button
    type="button"
    on.click={on.press()}
    on.touchstart={begin(touch_event(event.handle) else return)}
    on.touchmove={follow(touch_event(event.handle) else return)}
    on.touchend={end(touch_event(event.handle) else return)}
    // The browser has taken the touch over, to scroll.
    on.pointercancel={@taps = Map()}
    ...
  >
    children()
  </button>
}

fn touch_event(handle: EventHandle) -> TouchEvent? { browser.event_of(handle)?.as<TouchEvent>() }

// A touch's events are sent to where it began, even if the finger has slid away.
fn is_inside(touch: Touch, event: TouchEvent) -> Bool {
  button = event.current_target?.as<HTMLElement>() else return false
  box = button.get_bounding_client_rect()
  box.left <= touch.client_x <= box.right and box.top <= touch.client_y <= box.bottom
}
