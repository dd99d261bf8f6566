import clock { FakeClock }
import test_tabs { BrowserTab, TestColor, css, open_blank_tab, wait }
import ./playing { tally }
import ./rules/floor { stack }
import ./rules/storm { storm_floors }
import ./rules/vector { Vector }
import ./watching { Watch, brightness, watch_storm }

with test_tabs

// A storm's plate is 720 wide and 4200 tall. This is its color at a place, if it begins at
// `bottom`.
fn color_on_plate(tab: BrowserTab, bottom: F64, place: Vector) -> TestColor {
  box = tab.bounding_box(css("#plate"))
  scale = (box.height - 2.0) / 4200.0
  down = 1.0 + (bottom + 4200.0 - place.y) * scale
  tab.color_at(css("#plate"), box.width / 2.0 + place.x * scale, down)
}

// Whether the wires ahead are where they should be, and the air is exposed just up to the arc.
fn shows_from(watch: Watch, bottom: F64) -> Bool {
  (tower, height) = (watch.spark().tower, watch.spark().arc.height())
  between = List.filled_by(4, i => {
    y = [max(bottom, 0.0) + 40.0, height - 60.0, watch.spark().highest + 400.0, bottom + 4100.0][i]
    tower.left.trunk.at(y).toward(tower.right.trunk.at(y), 0.5)
  })

  wire = List.filled_by(12, i => tower.left.trunk.at(bottom + 2900.0 + 110.0 * F64(i)))
  between.map(place => color_on_plate(watch.tab, bottom, place).b > 45)
      == [true, true, false, false]
    and wire.all(place => brightness(color_on_plate(watch.tab, bottom, place)) > 120)
}

test "a storm's plate shows five floors, and follows the arc, by whole floors for less motion" {
  set_time_limit(10m)
  is_calm = each(false, true)
  var watch = watch_storm(99999999)
  watch.tab.set_reduced_motion(is_calm)
  watch.fly_until(now => now.focus > 150.0)
  watch.resize(1280, 800)
  watch.fly_until(now => now.focus > 160.0)
  expect shows_from(watch, -160.0)

  // The fourth floor begins at 2160.
  watch.look_away()
  watch.fly_until(now => now.focus > 2400.0)
  watch.resize(1280, 800)
  watch.fly_until(now => now.focus > 2500.0)
  expect shows_from(watch, (if is_calm { 2160.0 } else { watch.twin.focus }) - 2100.0)

  // After a snap, it has gone back down to the gap, and the way up to there is still exposed.
  watch.look_away()
  watch.blow(:right)
  watch.play_until(spark => not spark.is_lit())
  watch.blow(none)
  watch.play_until(spark => spark.dark_ticks <= 40)
  watch.resize(1280, 800)
  watch.play_until(spark => spark.is_lit())
  watch.play_frame()
  expect watch.spark().arc.height() < 2180.0 and shows_from(watch, 60.0)
}

test "a storm is the same tower by today's button, the field and its address, in any window" {
  set_time_limit(5m)
  (way, width, height) = each(("today", 390, 800), ("field", 844, 390), ("address", 320, 454))
  var eighth_of_january = FakeClock { ms: 1_799_409_600_000 }
  with Clock = edit eighth_of_january {
    tab = open_blank_tab()
    tab.resize(width, height)
    tab.set_frame_rate(12)
    tab.visit(if way == "address" { "/?storm=20270108" } else { "/" })
    if way == "field" { tab.type("Storm number", "20270108") }
    tab.click(if way == "today" { "Today's storm" } else { "Start storm" })
    tab.resize(1280, 800)
    wait(250ms)
    expect tally(tab)[2] == "0 of 43"
    tower = stack(storm_floors(20270108)).spark.tower
    for up in 100..4000 by 200 {
      expect brightness(color_on_plate(tab, -160.0, tower.left.trunk.at(F64(up)))) > 120
    }
  }
}
