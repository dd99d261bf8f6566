// What holds for both of a climb's pictures: the plate, and then the photograph.
import test_tabs { BrowserTab, TestColor, css, wait }
import ./pixels { Print, cellar_plate, cellar_print, plate_column, saved_size, unexposed }
import ./playing { are_zoom_buttons_clear, hold, look_away, start, tally, wait_for_last_screen }
import ./rules/vector { Vector }
import ./watching { Watch, brightness, watch_storm }

with test_tabs

test "a try that snapped stays in the picture, more faintly than the one that got through" {
  set_time_limit(5m)
  tab = start(:cellar)
  wait(3200ms)
  hold(tab, "left", 2400ms)
  wait(2s)

  // Only the failed try's loop went out to the left, and nothing went to the right.
  expect cellar_plate.color_at(tab, -130.0, 360.0).b > 20
  expect cellar_plate.color_at(tab, 130.0, 360.0) == unexposed
  wait_for_last_screen(tab)
  expect tally(tab) == ["60 kV", "0 of 12", "1"]
  expect tab.texts(css(".missed")) == ["Caught every firefly", "Never snapped"]
  expect 20
    < cellar_print.color_at(tab, -130.0, 360.0).b
    < cellar_print.color_at(tab, 0.0, 1500.0).b
  expect cellar_print.color_at(tab, 130.0, 340.0) == unexposed
}

// A browser shrinks a canvas by skipping pixels, and blurs one that's too small. So a canvas should
// have just the pixels that the screen gives it, up to the `most` rows that its picture has.
fn fits_screen(
  tab: BrowserTab,
  canvas: Str,
  pixel_ratio: F64,
  most: F64,
  border: F64 = 0.0,
) -> Bool {
  rows = tab.attribute(css(canvas), "height")?.to_float() else return false
  rows.is_near(min((tab.bounding_box(css(canvas)).height - 2.0 * border) * pixel_ratio, most), 1.0)
}

const screens = [
  (568, 320, 1.0), (568, 320, 2.0), (844, 390, 3.0), (1280, 800, 1.0), (1920, 1080, 2.0),
]

test "neither picture is left for the browser to shrink, on any screen or at any zoom" {
  set_time_limit(10m)
  tab = start(:cellar)
  for (width, height, pixel_ratio) in screens {
    tab.resize(width, height, pixel_ratio: pixel_ratio)
    wait(250ms)
    expect fits_screen(tab, "#plate", pixel_ratio, 1000.0, border: 1.0)
  }

  look_away(tab)
  wait_for_last_screen(tab)
  for (long, short, pixel_ratio) in screens {
    for (width, height) in [(long, short), (short, long)] {
      tab.resize(width, height, pixel_ratio: pixel_ratio)
      for key in ["+", "+", "+", "0"] {
        tab.press_in(css(".zoomable-frame"), key)
        wait(1s)
        expect fits_screen(tab, "#print", pixel_ratio, 1252.0)
      }

      (print, frame) = (tab.bounding_box(css("#print")), tab.bounding_box(css(".print")))
      expect print.width.is_near(min(frame.width, frame.height * 2312.0 / 1252.0), 1.0)
      expect print.height.is_near(print.width * 1252.0 / 2312.0, 1.0)
      expect are_zoom_buttons_clear(tab)
    }
  }
}

// The topmost point that the twin has recorded, in any try.
fn peak_of(watch: Watch) -> Vector {
  (watch.twin.exposure.traces + watch.twin.exposure.ghosts)
      .flat_map(trace => trace.points)
      .max_by(point => point.y)
    else panic("nothing has been recorded")
}

fn is_lit(color: TestColor) -> Bool { brightness(color) > brightness(unexposed) + 15 }

// Each step is narrower than a trace, and they go far enough to cross a loop that's cut off.
const steps_across = List.filled_by(25, i => 10.0 * F64(i - 12))

// A climb has just ended. Its peak has to show with dark above it on the plate, on the last screen
// and in the file, whose caption is `caption` tall.
fn expect_whole_picture(edit watch: Watch, caption: F64) {
  (tab, peak) = (copy watch.tab, peak_of(watch))
  expect peak.y > watch.spark().tower.top() + 130.0
  watch.blow(none)
  watch.resize(1280, 800)
  for _ in 0..2 { watch.play_frame() }

  expect steps_across.all(
    x => tab.color_at(css("#plate"), plate_column(tab, peak.x + x), 2.5) == unexposed
  )
  across = plate_column(tab, peak.x)
  expect List
    .filled_by(20, i => 4.5 + 2.0 * F64(i))
    .any(down => is_lit(tab.color_at(css("#plate"), across, down)))

  watch.look_away()
  wait_for_last_screen(tab, within: 5s)
  watch.resize(1280, 800)
  wait(250ms)
  (width, height) = saved_size(tab, "climbing-spark-{watch.twin.course.name()}.png")
  print = Print { panels: (width - 92.0) / 740.0, tall: height - 112.0 - caption }
  expect peak.y + 20.0 <= print.panels * print.tall - 160.0 < peak.y + 20.0 + print.panels
  expect is_lit(print.color_at(tab, peak.x, peak.y))
  expect steps_across.all(x => print.color_at(tab, peak.x + x, peak.y + 14.0) == unexposed)
}

test "a tower's high last loop shows whole" {
  set_time_limit(5m)
  var watch = Watch(:cellar)
  watch.look_away()
  watch.blow_until(none, 1900)
  watch.blow_until(:right, 2010)

  // The plate is in sight as the loop rises.
  watch.resize(640, 385)
  watch.blow_until(:left, 2130)
  expect watch.twin.climb.is_finished() and watch.twin.climb.ticks == 2127
  expect peak_of(watch).y.is_near(2860.0 + 189.0, 1.0)
  expect_whole_picture(edit watch, 90.0)
  expect tally(watch.tab) == ["80 kV", "0 of 12", "0"]
}

test "a high loop that snapped shows whole, though the next try finished low" {
  set_time_limit(5m)
  var watch = Watch(:cellar)
  watch.look_away()
  watch.blow_until(none, 1940)
  watch.blow_until(:right, 2000)
  watch.blow(:left)
  watch.play_until(spark => not spark.is_lit())
  watch.blow_until(none, 2640)
  expect watch.twin.climb.is_finished() and watch.twin.climb.snaps == 1
  expect watch.twin.exposure.traces.all(trace => trace.points.all(point => point.y < 2880.0))
  expect_whole_picture(edit watch, 90.0)
}

test "a won storm's high last loop shows whole" {
  set_time_limit(20m)
  var watch = watch_storm(4)
  watch.look_away()
  watch.fly_until(now => now.clock >= 9045)
  watch.blow_until(:left, 9105)
  watch.resize(640, 385)
  watch.blow_until(:right, 9180)
  expect watch.twin.climb.is_finished()
  expect_whole_picture(edit watch, 207.0)
}
