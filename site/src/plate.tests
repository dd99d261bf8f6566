import clock { FakeClock }
import test_tabs { BrowserTab, open_blank_tab, wait }
import ./pixels { PlateView, brightest_near, cellar_plate, is_unbroken, plate_column, storm_plate }
import ./playing { start, tally }
import ./rules/floor { tower_of }
import ./rules/levels { Level }
import ./rules/storm { storm_floors }
import ./watching { Watch, brightness, watch_storm }

with test_tabs

fn plate_blue(tab: BrowserTab, height: F64) -> Int { cellar_plate.color_at(tab, 0.0, height).b }

test "the plate is exposed as far as the arc has climbed, and starting over clears it" {
  set_time_limit(2m)
  tab = start(:cellar)
  wait(3s)
  expect plate_blue(tab, 160.0) > 50 and plate_blue(tab, 400.0) == 15
  tab.press("r")
  wait(250ms)
  expect plate_blue(tab, 160.0) == 15
}

test "a plate that was hidden catches up when the phone is turned back" {
  set_time_limit(2m)
  tab = start(:cellar)
  tab.resize(385, 640)
  wait(3s)
  tab.resize(640, 385)
  wait(250ms)
  expect plate_blue(tab, 160.0) > 50 and plate_blue(tab, 400.0) == 15
}

// This follows the left wire down from the top, where nothing has been exposed yet.
fn plate_wire(tab: BrowserTab, level: Level) -> List<Int> {
  tower = tower_of(level.floors())
  plate = PlateView { bottom: -160.0, top: tower.top() + 130.0 }
  List.filled_by(60, i => {
    row = 20.5 + F64(i)
    place = tower.left.trunk.at(plate.height_at(tab, row))
    brightest_near(tab, "#plate", plate_column(tab, place.x), row)
  })
}

test "the plate's wires are unbroken on a phone that's on its side" {
  set_time_limit(2m)
  tab = start(:gallery)
  tab.resize(844, 390)
  wait(250ms)
  expect is_unbroken(plate_wire(tab, :gallery))
}

// Whether the wires ahead are where they should be, and the air is exposed just up to the arc.
fn shows_from(watch: Watch, bottom: F64) -> Bool {
  (tower, height) = (watch.spark().tower, watch.spark().arc.height())
  plate = storm_plate(bottom)
  between = List.filled_by(4, i => {
    y = [max(bottom, 0.0) + 40.0, height - 60.0, watch.spark().highest + 400.0, bottom + 4100.0][i]
    tower.left.trunk.at(y).toward(tower.right.trunk.at(y), 0.5)
  })

  wire = List.filled_by(12, i => tower.left.trunk.at(bottom + 2900.0 + 110.0 * F64(i)))
  between.map(place => plate.color_at(watch.tab, place.x, place.y).b > 45)
      == [true, true, false, false]
    and wire.all(place => brightness(plate.color_at(watch.tab, place.x, place.y)) > 120)
}

test "a storm's plate shows five floors, and follows the arc, by whole floors for less motion" {
  set_time_limit(10m)
  is_calm = each(false, true)
  var watch = watch_storm(99999999)
  watch.tab.set_reduced_motion(is_calm)
  watch.fly_until(now => now.focus > 150.0)
  watch.resize(1280, 800)
  watch.fly_until(now => now.focus > 160.0)
  expect shows_from(watch, -160.0)

  // The fourth floor begins at 2160.
  watch.look_away()
  watch.fly_until(now => now.focus > 2400.0)
  watch.resize(1280, 800)
  watch.fly_until(now => now.focus > 2500.0)
  expect shows_from(watch, (if is_calm { 2160.0 } else { watch.twin.focus }) - 2100.0)

  // After a snap, it has gone back down to the gap, and the way up to there is still exposed.
  watch.look_away()
  watch.blow(:right)
  watch.play_until(spark => not spark.is_lit())
  watch.blow(none)
  watch.play_until(spark => spark.dark_ticks <= 40)
  watch.resize(1280, 800)
  watch.play_until(spark => spark.is_lit())
  watch.play_frame()
  expect watch.spark().arc.height() < 2180.0 and shows_from(watch, 60.0)
}

test "a storm is the same tower by today's button, the field and its address, in any window" {
  set_time_limit(5m)
  (way, width, height) = each(("today", 390, 800), ("field", 844, 390), ("address", 320, 454))
  var eighth_of_january = FakeClock { ms: 1_799_409_600_000 }
  with Clock = edit eighth_of_january {
    tab = open_blank_tab()
    tab.resize(width, height)
    tab.set_frame_rate(12)
    tab.visit(if way == "address" { "/?storm=20270108" } else { "/" })
    if way == "field" { tab.type("Storm number", "20270108") }
    tab.click(if way == "today" { "Today's storm" } else { "Start storm" })
    tab.resize(1280, 800)
    wait(250ms)
    expect tally(tab)[2] == "0 of 43"
    tower = tower_of(storm_floors(20270108))
    for up in 100..4000 by 200 {
      wire = tower.left.trunk.at(F64(up))
      expect brightness(storm_plate(-160.0).color_at(tab, wire.x, wire.y)) > 120
    }
  }
}
