// A button that any finger can tap. Its `Taps` decide which touches count.
import browser
import ./presses { Taps }

pub view TapButton(children: view(), on.press, ...button) {
  var taps = Taps()

  fn end(event: TouchEvent) {
    for _ in 0..@taps.end(event) { on.press() }
  }

  <button
    type="button"
    on.click={on.press()}
    on.touchstart={@taps.begin(touch_event(event.handle) else return)}
    on.touchmove={@taps.follow(touch_event(event.handle) else return)}
    on.touchend={end(touch_event(event.handle) else return)}
    // The browser has taken the touch over, to scroll.
    on.pointercancel={@taps = Taps()}
    ...
  >
    children()
  </button>
}

fn touch_event(handle: EventHandle) -> TouchEvent? { browser.event_of(handle)?.as<TouchEvent>() }
