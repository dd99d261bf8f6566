import test_tabs { BrowserTab, TestColor, becomes_true, css, wait }
import ./playing {
  are_zoom_buttons_clear, follow_route, hold, look_away, start, tally, wait_for_file,
  wait_for_last_screen,
}
import ./rules/floor { stack }
import ./rules/levels { Level }
import ./rules/vector { Vector }
import ./watching { Watch, brightness, watch_storm }

with test_tabs

const unexposed = TestColor { r: 7, g: 6, b: 15, a: 255 }

// The color at a place in the first tower. Its print is 2312 wide, with three panels that are each
// 720 by 1050, and the lowest begins 160 below the first gap.
fn printed_at(tab: BrowserTab, x: F64, height: F64) -> TestColor {
  panel = ((height + 160.0) / 1050.0).floor()
  scale = tab.bounding_box(css("#print")).width / 2312.0
  across = 56.0 + 740.0 * panel + 360.0 + x
  down = 56.0 + 1050.0 * (panel + 1.0) - (height + 160.0)
  tab.color_at(css("#print"), across * scale, down * scale)
}

test "a whole climb develops into a picture of where the arc went, which can be saved" {
  set_time_limit(5m)
  tab = start(:cellar)
  follow_route(tab, :cellar)
  expect tab.texts(css("h1")) == ["You have climbed The Cellar Coil"]

  // There are four chains of two workers at 30 each, a chain of three at 60, and a queen at 50.
  // The four clean floors add 80.
  expect tally(tab) == ["310 kV", "12 of 12", "0"]
  expect tab.name_of(css("#print")).ends_with("310 kV, 12 of 12 fireflies, 0 snaps")

  // Every panel is lit between the wires. The first loop went to the right, and left a gold star.
  for height in [100.0, 1500.0, 2800.0] { expect printed_at(tab, 0.0, height).b > 50 }
  expect printed_at(tab, -130.0, 400.0) == unexposed
  expect printed_at(tab, 130.0, 400.0).r > 180 and printed_at(tab, 130.0, 400.0).g > 150

  tab.click("Save picture")
  wait_for_file(tab)
  expect tab.downloads().size == 1
  expect tab.downloads()[0].name == "climbing-spark-cellar.png"
  expect tab.downloads()[0].body[1..4] == "PNG".bytes

  tab.click("Next tower")
  expect tab.texts(css("h1")) == ["II · The Forked Stair"]
  expect tally(tab) == ["0 kV", "0 of 9", "0"]
}

// The first tower's plate is 720 wide, and shows the heights from -160 to 2990.
fn plate_color(tab: BrowserTab, x: F64, height: F64) -> TestColor {
  box = tab.bounding_box(css("#plate"))
  tab.color_at(
    css("#plate"),
    box.width * (0.5 + x / 720.0),
    box.height * (2990.0 - height) / 3150.0,
  )
}

fn plate_blue(tab: BrowserTab, height: F64) -> Int { plate_color(tab, 0.0, height).b }

test "a try that snapped stays in the picture, more faintly than the one that got through" {
  set_time_limit(5m)
  tab = start(:cellar)
  wait(3200ms)
  hold(tab, "left", 2400ms)
  wait(2s)

  // Only the failed try's loop went out to the left, and nothing went to the right.
  expect plate_color(tab, -130.0, 360.0).b > 20 and plate_color(tab, 130.0, 360.0) == unexposed
  wait_for_last_screen(tab)
  expect tally(tab) == ["60 kV", "0 of 12", "1"]
  expect tab.texts(css(".missed")) == ["Caught every firefly", "Never snapped"]
  expect 20 < printed_at(tab, -130.0, 360.0).b < printed_at(tab, 0.0, 1500.0).b
  expect printed_at(tab, 130.0, 340.0) == unexposed
}

test "the plate is exposed as far as the arc has climbed, and starting over clears it" {
  set_time_limit(2m)
  tab = start(:cellar)
  wait(3s)
  expect plate_blue(tab, 160.0) > 50 and plate_blue(tab, 400.0) == 15
  tab.press("r")
  wait(250ms)
  expect plate_blue(tab, 160.0) == 15
}

test "a plate that was hidden catches up when the phone is turned back" {
  set_time_limit(2m)
  tab = start(:cellar)
  tab.resize(385, 640)
  wait(3s)
  tab.resize(640, 385)
  wait(250ms)
  expect plate_blue(tab, 160.0) > 50 and plate_blue(tab, 400.0) == 15
}

test "the last screen says in one line that the picture has to be saved, and never asks" {
  set_time_limit(5m)
  tab = start(:cellar)
  look_away(tab)
  expect becomes_true(1m, () => tab.is_visible("The picture is kept only if you save it."))
  for (width, height) in [(390, 800), (844, 390), (1280, 800)] {
    tab.resize(width, height)
    line = tab.bounding_box(css(".keeping"))
    expect line.height < 25.0 and line.y + line.height < F64(height)
  }

  tab.click("Choose a tower")
  expect tab.count(css(".tower")) == 5 and tab.browser_messages().is_empty()
}

// The brightest pixel within two of a place, as the screen shows it.
fn brightest_near(tab: BrowserTab, canvas: Str, x: F64, y: F64) -> Int {
  [-2.0, -1.0, 0.0, 1.0, 2.0]
      .map(step => brightness(tab.color_at(css(canvas), x.floor() + 0.5 + step, y)))
      .max()
    else panic("there are five")
}

// Whether a wire shows in every row of pixels, and about as brightly in each as in the next.
fn is_unbroken(rows: [Int]) -> Bool {
  for i in 1..rows.size {
    if min(rows[i - 1], rows[i]) < max(100, max(rows[i - 1], rows[i]) / 2) { return false }
  }

  true
}

// This follows the left wire down from the top, where nothing has been exposed yet.
fn plate_wire(tab: BrowserTab, level: Level) -> List<Int> {
  tower = stack(level.floors()).spark.tower
  box = tab.bounding_box(css("#plate"))
  scale = (box.height - 2.0) / (tower.top() + 290.0)
  List.filled_by(60, i => {
    y = 20.5 + F64(i)
    place = tower.left.trunk.at(tower.top() + 130.0 - (y - 1.0) / scale)
    brightest_near(tab, "#plate", box.width / 2.0 + place.x * scale, y)
  })
}

test "the plate's wires are unbroken on a phone that's on its side" {
  set_time_limit(2m)
  tab = start(:gallery)
  tab.resize(844, 390)
  wait(250ms)
  expect is_unbroken(plate_wire(tab, :gallery))
}

// The fourth tower's print has three panels that are 1410 tall. This follows the lowest left wire.
fn printed_wire(tab: BrowserTab) -> List<Int> {
  trunk = stack(Level.gallery.floors()).spark.tower.left.trunk
  scale = tab.bounding_box(css("#print")).width / 2312.0
  List.filled_by(60, i => {
    y = (1300.0 * scale).floor() - F64(i) - 0.5
    brightest_near(tab, "#print", (416.0 + trunk.at(1306.0 - y / scale).x) * scale, y)
  })
}

test "the photograph's wires are unbroken on a phone, and its file is still full size" {
  set_time_limit(10m)
  tab = start(:gallery)
  look_away(tab)
  follow_route(tab, :gallery)
  tab.resize(390, 800)
  wait(250ms)
  expect is_unbroken(printed_wire(tab))
  tab.click("Save picture")
  wait_for_file(tab)
  file = tab.downloads()[0].body
  expect (file.be32(16), file.be32(20)) == (2312, 1612)
  expect file.size > 1_000_000

  // This print is tall enough to fill its frame on a phone that's on its side.
  tab.resize(844, 390)
  expect are_zoom_buttons_clear(tab)
}

// A browser shrinks a canvas by skipping pixels, and blurs one that's too small. So a canvas should
// have just the pixels that the screen gives it, up to the `most` rows that its picture has.
fn fits_screen(
  tab: BrowserTab,
  canvas: Str,
  pixel_ratio: F64,
  most: F64,
  border: F64 = 0.0,
) -> Bool {
  rows = tab.attribute(css(canvas), "height")?.to_float() else return false
  rows.is_near(min((tab.bounding_box(css(canvas)).height - 2.0 * border) * pixel_ratio, most), 1.0)
}

const screens = [
  (568, 320, 1.0), (568, 320, 2.0), (844, 390, 3.0), (1280, 800, 1.0), (1920, 1080, 2.0),
]

test "neither picture is left for the browser to shrink, on any screen or at any zoom" {
  set_time_limit(10m)
  tab = start(:cellar)
  for (width, height, pixel_ratio) in screens {
    tab.resize(width, height, pixel_ratio: pixel_ratio)
    wait(250ms)
    expect fits_screen(tab, "#plate", pixel_ratio, 1000.0, border: 1.0)
  }

  look_away(tab)
  wait_for_last_screen(tab)
  for (long, short, pixel_ratio) in screens {
    for (width, height) in [(long, short), (short, long)] {
      tab.resize(width, height, pixel_ratio: pixel_ratio)
      for key in ["+", "+", "+", "0"] {
        tab.press_in(css(".zoomable-frame"), key)
        wait(1s)
        expect fits_screen(tab, "#print", pixel_ratio, 1252.0)
      }

      (print, frame) = (tab.bounding_box(css("#print")), tab.bounding_box(css(".print")))
      expect print.width.is_near(min(frame.width, frame.height * 2312.0 / 1252.0), 1.0)
      expect print.height.is_near(print.width * 1252.0 / 2312.0, 1.0)
      expect are_zoom_buttons_clear(tab)
    }
  }
}

// The width and height of the picture's file, whose name is given.
fn saved_size(tab: BrowserTab, name: Str) -> (F64, F64) {
  tab.click("Save picture")
  wait_for_file(tab)
  file = tab.downloads()[0]
  expect file.name == name
  (F64(file.body.be32(16) else 0), F64(file.body.be32(20) else 0))
}

// The color at a place in a storm's print, which has `count` panels that are `tall`.
fn storm_printed_at(tab: BrowserTab, count: F64, tall: F64, x: F64, height: F64) -> TestColor {
  panel = ((height + 160.0) / tall).floor()
  scale = tab.bounding_box(css("#print")).width / (92.0 + 740.0 * count)
  down = 56.0 + tall * (panel + 1.0) - (height + 160.0)
  tab.color_at(css("#print"), (416.0 + 740.0 * panel + x) * scale, down * scale)
}

test "a lost storm's photograph has just the floor that was entered, with the failed tries" {
  set_time_limit(5m)
  var watch = watch_storm(7)
  tab = copy watch.tab
  watch.look_away()
  watch.blow_until(:right, 1950)
  tab.resize(1280, 800)
  wait(250ms)
  expect tab.texts(css("h1")) == ["The jar ran dry in Storm 7"]
  expect tally(tab)[..2] == ["30 kV", "0 of 15"] and tally(tab)[3] == "5"
  expect tab.name_of(css("#print")).contains("0 of 15 floors, 30 kV")
  expect saved_size(tab, "climbing-spark-storm-7.png") == (832.0, 112.0 + 930.0 + 102.0)

  // Only the failed tries got this high, and the wires stop at the first floor's gap.
  expect storm_printed_at(tab, 1.0, 930.0, 130.0, 300.0).b > 20
  expect storm_printed_at(tab, 1.0, 930.0, -130.0, 300.0) == unexposed
  trunk = watch.spark().tower.left.trunk
  expect storm_printed_at(tab, 1.0, 930.0, trunk.at(580.0).x, 580.0).r > 80
  expect storm_printed_at(tab, 1.0, 930.0, trunk.at(700.0).x, 700.0) == unexposed
  for (width, height) in [(390, 800), (844, 390)] {
    tab.resize(width, height)
    expect are_zoom_buttons_clear(tab)
  }

  tab.press_in("Same storm", "enter")
  expect tab.texts(css("h1, .jar strong")) == ["Storm 7", "30 s"]
}

test "an idle storm runs low and is printed, with or without motion, and no key leaves its screen" {
  set_time_limit(5m)
  var watch = watch_storm(7)
  tab = copy watch.tab
  tab.set_reduced_motion(each(false, true))
  watch.look_away()
  watch.blow_until(none, 1560)
  expect tab.texts(css(".jar span, .jar strong")) == ["Low!", "4 s"]
  wait_for_last_screen(tab, within: 10s)
  tab.resize(640, 385)
  last_screen = tab.screen()
  for key in ["r", "p", "escape"] {
    tab.press(key)
    wait(250ms)
    expect (key, tab.screen()) == (key, last_screen)
  }

  expect saved_size(tab, "climbing-spark-storm-7.png") == (2312.0, 1355.0)
}

test "the last tower's screen has no next tower, and its whole climb is printed" {
  set_time_limit(10m)
  tab = start(:spire)
  look_away(tab)
  follow_route(tab, :spire)
  tab.resize(1280, 800)
  expect tally(tab) == ["580 kV", "20 of 20", "0"]
  expect tab.texts(css(".choices button")) == ["Save picture", "Climb again", "Choose a tower"]
  expect tab.is_focused("Choose a tower")
  expect saved_size(tab, "climbing-spark-spire.png") == (3052.0, 1935.0)
}

test "a storm is won on a phone, with its jar and floors in sight, and all 15 floors are printed" {
  set_time_limit(20m)
  var watch = watch_storm(20270108)
  tab = copy watch.tab
  for floor in 0..=15 {
    watch.look_away()
    watch.fly_until(now => now.floors_passed() == floor)
    seconds = (watch.twin.climb.jar else panic("there's no jar")).ceil_div(60)
    for (width, height) in [(390, 800), (844, 390)] {
      watch.resize(width, height)
      expect tab.texts(css(".jar strong, #floors")) == ["{seconds} s", "{floor} of 15"]
      expect [0, 12, 24, 36, 48].all(i => watch.is_in_view(watch.spark().points()[i]))
    }
  }

  wait_for_last_screen(tab, within: 5s)
  expect tab.texts(css("h1")) == ["You have climbed Storm 20270108"]
    and tab.is_visible("A new best!")
  expect tally(tab)[..2] == ["{watch.twin.climb.charge} kV", "15 of 15"] and tally(tab)[3] == "0"
  for (width, height) in [(390, 800), (844, 390), (1280, 800)] {
    tab.resize(width, height)
    expect are_zoom_buttons_clear(tab)
  }

  wait(250ms)
  tall = ((watch.spark().tower.top() + 290.0) / 5.0).ceil()
  for top in watch.twin.climb.floor_tops {
    expect brightness(storm_printed_at(tab, 5.0, tall, 0.0, top - 30.0)) > 100
  }

  expect saved_size(tab, "climbing-spark-storm-20270108.png") == (3792.0, 112.0 + tall + 207.0)
  tab.click("Random storm")
  expect tab.is_visible("0 of 15") and tab.address() != "/?storm=20270108"
}

// The topmost point that the twin has recorded, in any try.
fn peak_of(watch: Watch) -> Vector {
  (watch.twin.exposure.traces + watch.twin.exposure.ghosts)
      .flat_map(trace => trace.points)
      .max_by(point => point.y)
    else panic("nothing has been recorded")
}

fn is_lit(color: TestColor) -> Bool { brightness(color) > brightness(unexposed) + 15 }

// Each step is narrower than a trace, and they go far enough to cross a loop that's cut off.
const steps_across = List.filled_by(25, i => 10.0 * F64(i - 12))

// A climb has just ended. Its peak has to show with dark above it on the plate, on the last screen
// and in the file, whose caption is `caption` tall.
fn expect_whole_picture(edit watch: Watch, caption: F64) {
  (tab, peak) = (copy watch.tab, peak_of(watch))
  expect peak.y > watch.spark().tower.top() + 130.0
  watch.blow(none)
  watch.resize(1280, 800)
  for _ in 0..2 { watch.play_frame() }

  // The plate is 720 wide, and its border is a pixel.
  scale = (tab.bounding_box(css("#plate")).width - 2.0) / 720.0
  across = 1.0 + (360.0 + peak.x) * scale
  expect steps_across.all(x => tab.color_at(css("#plate"), across + x * scale, 2.5) == unexposed)
  expect List
    .filled_by(20, i => 4.5 + 2.0 * F64(i))
    .any(down => is_lit(tab.color_at(css("#plate"), across, down)))

  watch.look_away()
  wait_for_last_screen(tab, within: 5s)
  watch.resize(1280, 800)
  wait(250ms)
  (width, height) = saved_size(tab, "climbing-spark-{watch.twin.course.name()}.png")
  (count, tall) = ((width - 92.0) / 740.0, height - 112.0 - caption)
  expect peak.y + 20.0 <= count * tall - 160.0 < peak.y + 20.0 + count
  expect is_lit(storm_printed_at(tab, count, tall, peak.x, peak.y))
  expect steps_across.all(
    x => storm_printed_at(tab, count, tall, peak.x + x, peak.y + 14.0) == unexposed
  )
}

test "a tower's high last loop shows whole" {
  set_time_limit(5m)
  var watch = Watch(:cellar)
  watch.look_away()
  watch.blow_until(none, 1900)
  watch.blow_until(:right, 2010)

  // The plate is in sight as the loop rises.
  watch.resize(640, 385)
  watch.blow_until(:left, 2130)
  expect watch.twin.climb.is_finished() and watch.twin.climb.ticks == 2127
  expect peak_of(watch).y.is_near(2860.0 + 189.0, 1.0)
  expect_whole_picture(edit watch, 90.0)
  expect tally(watch.tab) == ["80 kV", "0 of 12", "0"]
}

test "a high loop that snapped shows whole, though the next try finished low" {
  set_time_limit(5m)
  var watch = Watch(:cellar)
  watch.look_away()
  watch.blow_until(none, 1940)
  watch.blow_until(:right, 2000)
  watch.blow(:left)
  watch.play_until(spark => not spark.is_lit())
  watch.blow_until(none, 2640)
  expect watch.twin.climb.is_finished() and watch.twin.climb.snaps == 1
  expect watch.twin.exposure.traces.all(trace => trace.points.all(point => point.y < 2880.0))
  expect_whole_picture(edit watch, 90.0)
}

test "a won storm's high last loop shows whole" {
  set_time_limit(20m)
  var watch = watch_storm(4)
  watch.look_away()
  watch.fly_until(now => now.clock >= 9045)
  watch.blow_until(:left, 9105)
  watch.resize(640, 385)
  watch.blow_until(:right, 9180)
  expect watch.twin.climb.is_finished()
  expect_whole_picture(edit watch, 207.0)
}
