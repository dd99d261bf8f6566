import test_tabs { BrowserTab, becomes_true, css, wait }
import ./pixels { Print, brightest_near, cellar_print, is_unbroken, saved_size, unexposed }
import ./playing {
  are_zoom_buttons_clear, follow_route, look_away, open_game, start, tally, wait_for_file,
  wait_for_last_screen,
}
import ./rules/floor { tower_of }
import ./rules/levels { Level }
import ./watching { brightness, watch_storm }

with test_tabs

test "README.md's first climb runs as it's shown" {
  set_time_limit(5m)
  tab = open_game()
  tab.press("enter")
  look_away(tab)
  wait(36s)
  expect tab.texts(css("h1")) == ["I · The Cellar Coil"]
  wait(1s)
  expect tab.texts(css("h1")) == ["You have climbed The Cellar Coil"]
  expect tab.texts(css(".tally dt")) == ["Charge", "Fireflies", "Snaps"]
  expect tally(tab) == ["80 kV", "0 of 12", "0"] and tab.is_visible("Climb again")
}

test "a whole climb develops into a picture of where the arc went, which can be saved" {
  set_time_limit(5m)
  tab = start(:cellar)
  follow_route(tab, :cellar)
  expect tab.texts(css("h1")) == ["You have climbed The Cellar Coil"]

  // There are four chains of two workers at 30 each, a chain of three at 60, and a queen at 50.
  // The four clean floors add 80.
  expect tally(tab) == ["310 kV", "12 of 12", "0"]
  expect tab.name_of(css("#print")).ends_with("310 kV, 12 of 12 fireflies, 0 snaps")

  // Every panel is lit between the wires. The first loop went to the right, and left a gold star.
  for height in [100.0, 1500.0, 2800.0] { expect cellar_print.color_at(tab, 0.0, height).b > 50 }
  expect cellar_print.color_at(tab, -130.0, 400.0) == unexposed
  expect cellar_print.color_at(tab, 130.0, 400.0).r > 180
    and cellar_print.color_at(tab, 130.0, 400.0).g > 150

  tab.click("Save picture")
  wait_for_file(tab)
  expect tab.downloads().size == 1
  expect tab.downloads()[0].name == "climbing-spark-cellar.png"
  expect tab.downloads()[0].body[1..4] == "PNG".bytes

  tab.click("Next tower")
  expect tab.texts(css("h1")) == ["II · The Forked Stair"]
  expect tally(tab) == ["0 kV", "0 of 9", "0"]
}

test "the last screen says in one line that the picture has to be saved, and never asks" {
  set_time_limit(5m)
  tab = start(:cellar)
  look_away(tab)
  expect becomes_true(1m, () => tab.is_visible("The picture is kept only if you save it."))
  for (width, height) in [(390, 800), (844, 390), (1280, 800)] {
    tab.resize(width, height)
    line = tab.bounding_box(css(".keeping"))
    expect line.height < 25.0 and line.y + line.height < F64(height)
  }

  tab.click("Choose a tower")
  expect tab.count(css(".tower")) == 5 and tab.browser_messages().is_empty()
}

// This follows the fourth tower's left wire up its first panel, a row of pixels at a time.
fn printed_wire(tab: BrowserTab) -> List<Int> {
  print = Print { panels: 3.0, tall: 1410.0 }
  (trunk, scale) = (tower_of(Level.gallery.floors()).left.trunk, print.scale(tab))
  List.filled_by(60, i => {
    y = (1300.0 * scale).floor() - F64(i) - 0.5
    brightest_near(tab, "#print", (416.0 + trunk.at(1306.0 - y / scale).x) * scale, y)
  })
}

test "the photograph's wires are unbroken on a phone, and its file is still full size" {
  set_time_limit(10m)
  tab = start(:gallery)
  look_away(tab)
  follow_route(tab, :gallery)
  tab.resize(390, 800)
  wait(250ms)
  expect is_unbroken(printed_wire(tab))
  tab.click("Save picture")
  wait_for_file(tab)
  file = tab.downloads()[0].body
  expect (file.be32(16), file.be32(20)) == (2312, 1612)
  expect file.size > 1_000_000

  // This print is tall enough to fill its frame on a phone that's on its side.
  tab.resize(844, 390)
  expect are_zoom_buttons_clear(tab)
}

test "a lost storm's photograph has just the floor that was entered, with the failed tries" {
  set_time_limit(5m)
  var watch = watch_storm(7)
  tab = copy watch.tab
  watch.look_away()
  watch.blow_until(:right, 1950)
  tab.resize(1280, 800)
  wait(250ms)
  expect tab.texts(css("h1")) == ["The jar ran dry in Storm 7"]
  expect tally(tab)[..2] == ["30 kV", "0 of 15"] and tally(tab)[3] == "5"
  expect tab.name_of(css("#print")).contains("0 of 15 floors, 30 kV")
  expect saved_size(tab, "climbing-spark-storm-7.png") == (832.0, 112.0 + 930.0 + 102.0)

  // Only the failed tries got this high, and the wires stop at the first floor's gap.
  print = Print { panels: 1.0, tall: 930.0 }
  expect print.color_at(tab, 130.0, 300.0).b > 20
  expect print.color_at(tab, -130.0, 300.0) == unexposed
  trunk = watch.spark().tower.left.trunk
  expect print.color_at(tab, trunk.at(580.0).x, 580.0).r > 80
  expect print.color_at(tab, trunk.at(700.0).x, 700.0) == unexposed
  for (width, height) in [(390, 800), (844, 390)] {
    tab.resize(width, height)
    expect are_zoom_buttons_clear(tab)
  }

  tab.press_in("Same storm", "enter")
  expect tab.texts(css("h1, .jar strong")) == ["Storm 7", "30 s"]
}

test "an idle storm runs low and is printed, with or without motion, and no key leaves its screen" {
  set_time_limit(5m)
  var watch = watch_storm(7)
  tab = copy watch.tab
  tab.set_reduced_motion(each(false, true))
  watch.look_away()
  watch.blow_until(none, 1560)
  expect tab.texts(css(".jar span, .jar strong")) == ["Low!", "4 s"]
  wait_for_last_screen(tab, within: 10s)
  tab.resize(640, 385)
  last_screen = tab.screen()
  for key in ["r", "p", "escape"] {
    tab.press(key)
    wait(250ms)
    expect (key, tab.screen()) == (key, last_screen)
  }

  expect saved_size(tab, "climbing-spark-storm-7.png") == (2312.0, 1355.0)
}

test "the last tower's screen has no next tower, and its whole climb is printed" {
  set_time_limit(10m)
  tab = start(:spire)
  look_away(tab)
  follow_route(tab, :spire)
  tab.resize(1280, 800)
  expect tally(tab) == ["580 kV", "20 of 20", "0"]
  expect tab.texts(css(".choices button")) == ["Save picture", "Climb again", "Choose a tower"]
  expect tab.is_focused("Choose a tower")
  expect saved_size(tab, "climbing-spark-spire.png") == (3052.0, 1935.0)
}

test "a storm is won on a phone, with its jar and floors in sight, and all 15 floors are printed" {
  set_time_limit(20m)
  var watch = watch_storm(20270108)
  tab = copy watch.tab
  for floor in 0..=15 {
    watch.look_away()
    watch.fly_until(now => now.floors_passed() == floor)
    seconds = (watch.twin.climb.jar else panic("there's no jar")).ceil_div(60)
    for (width, height) in [(390, 800), (844, 390)] {
      watch.resize(width, height)
      expect tab.texts(css(".jar strong, #floors")) == ["{seconds} s", "{floor} of 15"]
      expect [0, 12, 24, 36, 48].all(i => watch.is_in_view(watch.spark().points()[i]))
    }
  }

  wait_for_last_screen(tab, within: 5s)
  expect tab.texts(css("h1")) == ["You have climbed Storm 20270108"]
    and tab.is_visible("A new best!")
  expect tally(tab)[..2] == ["{watch.twin.climb.charge} kV", "15 of 15"] and tally(tab)[3] == "0"
  for (width, height) in [(390, 800), (844, 390), (1280, 800)] {
    tab.resize(width, height)
    expect are_zoom_buttons_clear(tab)
  }

  wait(250ms)
  tall = ((watch.spark().tower.top() + 290.0) / 5.0).ceil()
  print = Print { panels: 5.0, tall }
  for top in watch.twin.climb.floor_tops {
    expect brightness(print.color_at(tab, 0.0, top - 30.0)) > 100
  }

  expect saved_size(tab, "climbing-spark-storm-20270108.png") == (3792.0, 112.0 + tall + 207.0)
  tab.click("Random storm")
  expect tab.is_visible("0 of 15") and tab.address() != "/?storm=20270108"
}
