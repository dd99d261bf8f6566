import test_tabs { BrowserTab, css, role, wait }
import ./playing { length_percent, start }
import ./watching { Watch, is_white_hot, watch_storm }

with test_tabs

// The jar's label or latest splash, and its seconds.
fn reading(tab: BrowserTab) -> List<Text> { tab.texts(css(".jar span, .jar strong")) }

fn drawn_height(tab: BrowserTab, part: Str) -> F64 { tab.bounding_box(css(".jar {part}")).height }

test "a tower has no jar, and doesn't count floors" {
  tab = start(:cellar)
  expect tab.count(css(".hud")) == 1 and tab.count(css(".jar, #floors")) == 0
}

test "the jar shows its seconds and its level, each refill and each spill" {
  set_time_limit(5m)
  var watch = watch_storm(1)
  (tab, full) = (copy watch.tab, drawn_height(watch.tab, ".level"))
  expect reading(tab) == ["Jar", "30 s"] and tab.texts(css("#floors")) == ["0 of 15"]
  watch.blow_until(:right, 235)
  expect reading(tab) == ["Jar", "27 s"]
  expect drawn_height(tab, ".level").is_near(full * 1565.0 / 1800.0, 0.5)

  // The second catch is worth 400 ticks, but there's room for only 64.
  watch.blow_until(:right, 240)
  expect reading(tab) == ["+3.4 s", "30 s"] and drawn_height(tab, ".refill") > 0.1 * full
  watch.blow_until(:right, 265)
  expect reading(tab) == ["+1.1 s", "30 s"]
  watch.blow_until(:right, 280)
  expect reading(tab) == ["−2.0 s", "28 s"] and drawn_height(tab, ".spill") > 0.06 * full
  watch.blow_until(:right, 380)
  expect reading(tab) == ["Jar", "28 s"] and tab.count(css(".refill, .spill")) == 0
}

test "a pause costs nothing, and starting over keeps the number and fills the jar" {
  set_time_limit(5m)
  var watch = watch_storm(7)
  watch.look_away()
  watch.blow_until(:left, 270)
  tab = copy watch.tab
  expect reading(tab)[1] == "24 s"
  tab.press("p")
  tab.set_frame_rate(1)
  wait(1m)
  expect reading(tab)[1] == "24 s"
  tab.click(role(:button, "Start over"))
  expect reading(tab) == ["Jar", "30 s"] and tab.address() == "/?storm=7"
}

fn is_warning(tab: BrowserTab) -> Bool {
  signs = [
    reading(tab)[0] == "Low!",
    tab.count(css(".jar svg")) == 1,
    tab.texts(role(:status)) == ["The jar is low! Catch a firefly."],
  ]

  expect signs.all(sign => sign == signs[0])
  signs[0]
}

test "floors are counted at their gaps, the last five seconds warn, and the arc then goes out" {
  set_time_limit(5m)
  var watch = watch_storm(1)
  tab = copy watch.tab
  watch.look_away()
  watch.play_until(spark => spark.highest >= 630.0)
  expect watch.spark().highest < 640.0 and tab.texts(css("#floors")) == ["0 of 15"]
  watch.play_until(spark => spark.highest >= 640.0)
  expect tab.texts(css("#floors")) == ["1 of 15"] and not tab.has_text(role(:status), "jar")
  watch.blow_until(none, 1495)
  expect not is_warning(tab)
  watch.blow_until(none, 1500)
  expect is_warning(tab) and reading(tab)[1] == "5 s"

  watch.blow_until(none, 1790)
  watch.resize(640, 385)
  watch.blow_until(none, 1795)
  expect is_white_hot(watch.color_at(watch.spark().points()[0])) and reading(tab)[1] == "1 s"
  watch.blow_until(none, 1850)
  expect not is_white_hot(watch.color_at(watch.spark().points()[0]))
  expect reading(tab)[1] == "0 s" and length_percent(tab) == 0
  expect tab.texts(role(:status)) == ["The jar is empty, and the arc gutters out."]
}
