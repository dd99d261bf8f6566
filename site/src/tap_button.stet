// An icon's button that any finger can tap. A browser sends no click while another finger is down.
import browser

pub view TapButton(children: view(), on.press, ...button) {
  <button
    class="icon"
    on.click={on.press()}
    on.touchend={
      // Otherwise a lone finger's tap would go on to be a click as well.
      event.prevent_default()
      if is_lifted_inside(event.handle) { on.press() }
    }
    ...
  >
    children()
  </button>
}

// A touch's end is sent to where it began, even if the finger has slid away.
fn is_lifted_inside(handle: EventHandle) -> Bool {
  event = browser.event_of(handle)?.as<TouchEvent>() else return false
  button = event.current_target?.as<HTMLElement>() else return false
  box = button.get_bounding_client_rect()
  event.changed_touches.any(touch => {
    box.left <= touch.client_x <= box.right and box.top <= touch.client_y <= box.bottom
  })
}
