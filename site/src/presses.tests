import test_tabs { BoundingBox, BrowserTab, css, wait }
import ./playing { open_phone, tally }
import ./rules/vector { Vector }

with test_tabs

fn middle_of(box: BoundingBox) -> Vector {
  Vector(box.x + box.width / 2.0, box.y + box.height / 2.0)
}

fn right_arrow(tab: BrowserTab) -> Vector { middle_of(tab.bounding_boxes(css(".bellows"))[1]) }

// Puts a finger on whatever is at a place in the window.
fn touch(tab: BrowserTab, place: Vector, finger: Int = 1) {
  layer = css(if tab.is_visible("Resume") { "dialog" } else { "main" })
  box = tab.bounding_box(layer)
  tab.finger_down(layer, place.x - box.x, place.y - box.y, finger: finger)
}

// Drawing is most of a test's time, so the window is tiny until these ticks have passed.
fn skip_ticks(tab: BrowserTab, ticks: Int) {
  screen = tab.bounding_box(css("main"))
  tab.resize(160, 100)
  wait(Duration.from_ms(1000 * ticks / 60))
  tab.resize(screen.width.to_int_clamped(), screen.height.to_int_clamped())
}

test "a finger that's on the arrow as a storm's last screen comes doesn't lose the photograph" {
  set_time_limit(5m)
  tab = open_phone("/?storm=7")
  tab.tap("Start storm")
  skip_ticks(tab, 1860)
  touch(tab, right_arrow(tab))
  wait(1s)
  expect tab.is_visible("Save picture")
  tab.finger_up()
  expect tab.texts(css("h1")) == ["The jar ran dry in Storm 7"]
  expect tally(tab)[..2] == ["60 kV", "3 of 15"]

  tab.tap("Save picture")
  while tab.downloads().is_empty() { wait(10ms) }
  wait(1s)
  expect tab.downloads().size == 1
}
