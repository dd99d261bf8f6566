import test_tabs { BoundingBox, BrowserTab, css, role, wait }
import ./playing { start, start_storm, tally }
import ./rules/path { Segment }
import ./watching { Watch }

with test_tabs

test "the gauges don't hide a firefly on a small phone that's on its side" {
  set_time_limit(5m)
  var watch = Watch(:cellar)
  firefly = copy watch.twin.climb.fireflies[3].home
  watch.play_until(spark => spark.highest > firefly.y - 150.0)
  watch.resize(568, 320)
  expect not watch.is_covered(Segment { from: firefly, to: firefly })
}

// Wherever the arc or a glimmer can show. That's from wall to wall, and from the window's bottom to
// half of the arc's reach above the camera's height.
fn playing_field(width: F64, height: F64) -> BoundingBox {
  scale = min(width, height) / 770.0
  top = 0.7 * height - 340.0 * scale
  BoundingBox { x: 0.5 * width - 360.0 * scale, y: top, width: 720.0 * scale, height: height - top }
}

const widths = [320, 360, 375, 480, 568, 667, 760, 844, 900, 1024, 1200, 1280, 1920]
const heights = [320, 375, 390, 454, 560, 600, 641, 680, 800, 1080]

test "the panels keep clear of the arc and of each other, whatever the window's shape" {
  set_time_limit(5m)

  // This tower begins with one of the longest hints.
  expect_panels_clear(start(:stair), is_storm: false)
}

test "a storm's panels keep clear with the longest number, and its jar and floors always show" {
  set_time_limit(5m)
  tab = start_storm(99999999)
  expect tab.has_text(role(:status), "jar")
  expect_panels_clear(tab, is_storm: true)
}

fn expect_panels_clear(tab: BrowserTab, is_storm: Bool) {
  for width in widths {
    for height in heights.filter(other => max(width, other) >= 450) {
      tab.resize(width, height)
      expect tab.is_visible(role(:status))
      field = playing_field(F64(width), F64(height))
      expect tab.bounding_boxes(css(".hud, .showing, .corner, #plate"))
        .all(panel => not panel.overlaps(field))
      expect are_apart(tab.bounding_boxes(css(".hud, .showing, .bellows, #plate")))
      expect are_apart(tab.bounding_boxes(css(".tally div, .jar, .gauge, .showing, .corner")))
      if not is_storm { continue }
      (hud, figures) = (tab.bounding_box(css(".hud")), tab.bounding_boxes(css(".jar, #floors")))
      expect figures.size == 2 and figures.all(box => box.x + box.width <= hud.x + hud.width)
    }
  }
}

fn are_apart(boxes: [BoundingBox]) -> Bool {
  boxes.all(box => boxes.count(other => other.overlaps(box)) == 1)
}

test "the first tower's hints name the arc's spikes, and don't promise that a glimmer is taken" {
  set_time_limit(5m)
  var watch = Watch(:cellar)
  watch.look_away()
  watch.play_until(spark => spark.highest > 650.0)
  expect watch.tab.texts(role(:status))
    == ["An arc that grows spikes is about to snap. Let go, and it shortens."]
  watch.play_until(spark => spark.highest > 1510.0)
  expect watch.tab.texts(role(:status))
    == ["The arc jumps if a green glimmer lasts. Letting go can put the glimmer out."]
}

test "the charge keeps a bonus through later snaps, and starting over earns it afresh" {
  set_time_limit(5m)
  var watch = Watch(:stair)
  tab = copy watch.tab
  watch.look_away()
  watch.blow_until(none, 625)
  expect tally(tab) == ["0 kV", "0 of 9", "0"]
  watch.blow_until(none, 630)
  expect tally(tab) == ["20 kV", "0 of 9", "0"]
  watch.blow_until(none, 2000)
  expect tally(tab) == ["20 kV", "0 of 9", "3"]

  // These waits end at ticks 625 and 630.
  tab.press("r")
  wait(10_420ms)
  expect tally(tab) == ["0 kV", "0 of 9", "0"]
  wait(85ms)
  expect tally(tab) == ["20 kV", "0 of 9", "0"]
}
