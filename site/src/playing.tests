// Steps that the page's tests share.
import test_tabs { BrowserTab, becomes_true, css, open_blank_tab, wait }
import ./rules/levels { Level }
import ./rules/routes { route }

// Drawing is most of a test's time, so the window is small, and each frame is five ticks.
pub fn open_game() -> BrowserTab {
  tab = open_blank_tab()
  tab.resize(640, 385)
  tab.set_frame_rate(12)
  tab.visit("/")
  tab
}

pub fn start(level: Level) -> BrowserTab {
  tab = open_game()
  tab.click(css("#tower-{level.name}"))
  tab
}

pub fn start_storm(number: Int) -> BrowserTab {
  tab = open_game()
  tab.type("Storm number", "{number}")
  tab.click("Start storm")
  tab
}

pub fn open_phone(address: Str = "/") -> BrowserTab {
  tab = open_blank_tab()
  tab.add_touch_screen()
  tab.resize(390, 800)
  tab.set_frame_rate(12)
  tab.visit(address)
  tab
}

pub fn start_on_phone() -> BrowserTab {
  tab = open_phone()
  tab.tap(css("#tower-cellar"))
  tab
}

// Drawing is most of a test's time, so a window is this small for a long stretch in which it
// doesn't look.
pub const tiny_window = (160, 100)

pub fn look_away(tab: BrowserTab) { tab.resize(tiny_window.0, tiny_window.1) }

pub fn wait_for_last_screen(tab: BrowserTab, within: Duration = 1m) {
  expect becomes_true(within, () => tab.is_visible("Save picture"))
}

// The browser encodes the picture in real time, which one long simulated wait would skip.
pub fn wait_for_file(tab: BrowserTab) {
  while tab.downloads().is_empty() { wait(10ms) }
}

// Whether the game is paused, and whether it's muted.
pub fn switches(tab: BrowserTab) -> (Bool, Bool) {
  (tab.is_visible("Resume"), tab.count(css("[aria-pressed=true]")) == 1)
}

pub fn hold(tab: BrowserTab, key: Str, time: Duration) {
  tab.key_down(key)
  wait(time)
  tab.key_up(key)
}

// The charge, the fireflies and the snaps.
pub fn tally(tab: BrowserTab) -> List<Text> { tab.texts(css(".tally dd")) }

pub fn length_percent(tab: BrowserTab) -> Int {
  tab.attribute(css("[role=meter]"), "aria-valuenow")?.to_int() else panic("there's no gauge")
}

// Plays a tower's flawless route on the arrow keys, and waits for its picture.
pub fn follow_route(tab: BrowserTab, level: Level) {
  for beat, letter in route(level).bytes {
    // Three beats make exactly a second.
    time = if beat % 3 == 0 { 334ms } else { 333ms }
    match letter {
      'L' => hold(tab, "left", time)
      'R' => hold(tab, "right", time)
      else => wait(time)
    }
  }

  wait_for_last_screen(tab, within: 30s)
}

// Whether all three zoom buttons are on the last screen, and off its photograph and its words.
pub fn are_zoom_buttons_clear(tab: BrowserTab) -> Bool {
  (buttons, screen) = (tab.bounding_boxes(css(".print button")), tab.bounding_box(css("main")))
  others = tab.bounding_boxes(css("#print, .report"))
  buttons.size == 3
    and buttons.all(button => button.y + button.height <= screen.height)
    and not buttons.any(button => others.any(other => other.overlaps(button)))
}
