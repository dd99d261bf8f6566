import test_tabs { css, role }
import ./playing { start }
import ./rules/path { Segment }
import ./watching { Watch }

with test_tabs

test "the gauges don't hide a firefly on a small phone that's on its side" {
  set_time_limit(5m)
  var watch = Watch(:cellar)
  firefly = copy watch.twin.climb.fireflies[3].home
  watch.play_until(spark => spark.highest > firefly.y - 150.0)
  watch.resize(568, 320)
  expect not watch.is_covered(Segment { from: firefly, to: firefly })
}

test "a long hint keeps clear of the arc and of the other panels, whatever the window's shape" {
  set_time_limit(2m)
  tab = start(:stair)
  for (width, height) in [
    (360, 680), (667, 375), (844, 390), (760, 600), (1200, 560), (900, 641), (1280, 800),
  ] {
    tab.resize(width, height)
    box = tab.bounding_box(role(:status))

    // Shortcuts glimmer from about 140 below the camera's height to 240 above it.
    (camera, scale) = (0.7 * F64(height), F64(min(width, height)) / 770.0)
    expect box.y > camera + 140.0 * scale or box.y + box.height < camera - 240.0 * scale
    expect tab.bounding_boxes(css(".hud, .corner, .bellows, #plate"))
      .all(panel => not panel.overlaps(box))
  }
}
