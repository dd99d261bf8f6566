import test_tabs { BrowserTab, TestColor, css, wait }
import ./playing { length_percent, open_game, start, tally }
import ./rules/ascent { Ascent }
import ./rules/vector { Side, Vector }

with test_tabs

// Plays five ticks, which is one frame, both on the page and in a copy of its game.
fn play_frame(edit twin: Ascent, blowing: Side?) {
  wait(if twin.clock % 15 == 0 { 84ms } else { 83ms })
  for _ in 0..5 { _ = twin.tick(blowing) }
}

// The test's window shows the tower at half size, with the camera's height 30% of the way up.
fn color_at(tab: BrowserTab, twin: Ascent, place: Vector) -> TestColor {
  tab.color_at(css("#stage"), 320.0 + place.x / 2.0, 0.7 * 385.0 - (place.y - twin.focus) / 2.0)
}

fn is_white_hot(color: TestColor) -> Bool { min(color.r, min(color.g, color.b)) > 235 }
fn is_green(color: TestColor) -> Bool { color.g > 150 and color.g > color.r + 40 }

test "a shortcut shows in green before the arc jumps, and the feet glow on their wires" {
  set_time_limit(2m)
  tab = start(:cellar)
  tab.key_down("right")
  var twin = Ascent(:cellar)
  while (twin.climb.spark.glimmer?.ticks else 0) < 40 { play_frame(edit twin, :right) }
  spark = copy twin.climb.spark
  glimmer = spark.glimmer else panic("the glimmer has gone")
  line = glimmer.shortcut.line(spark.points(), spark.tower)
  expect is_green(color_at(tab, twin, line.from.toward(line.to, 0.5)))
  expect is_white_hot(color_at(tab, twin, spark.tower.left.trunk.at(spark.arc.left.height)))
  expect is_white_hot(color_at(tab, twin, spark.tower.right.trunk.at(spark.arc.right.height)))
  expect color_at(tab, twin, spark.points()[24]).b > 150
  expect color_at(tab, twin, Vector(-150.0, 200.0)).b < 90

  before = length_percent(tab)
  for _ in 0..2 { play_frame(edit twin, :right) }
  expect length_percent(tab) < before - 10 and tally(tab)[2] == "0"
}

test "a frame that stalls for a second plays just a tenth of one" {
  set_time_limit(2m)
  tab = open_game()
  tab.set_frame_rate(1)
  wait(2s)
  tab.click(css("#tower-cellar"))
  tab.key_down("right")
  var twin = Ascent(:cellar)
  for _ in 0..8 {
    wait(1s)
    for _ in 0..6 { _ = twin.tick(:right) }
    expect length_percent(tab) == (100.0 * twin.climb.spark.strain()).to_int_clamped()
  }
}

test "a firefly shines until it's caught, and a gap's lamps light once it's passed" {
  set_time_limit(2m)
  tab = start(:cellar)
  var twin = Ascent(:cellar)
  for _ in 0..38 { play_frame(edit twin, none) }
  lamp = Vector(78.0, 640.0)
  expect color_at(tab, twin, twin.climb.fireflies[0].place(twin.clock)).r > 220
  expect color_at(tab, twin, lamp).b < 90

  tab.key_down("right")
  for _ in 0..15 { play_frame(edit twin, :right) }
  tab.key_up("right")
  while twin.climb.spark.highest < 600.0 { play_frame(edit twin, none) }
  expect color_at(tab, twin, twin.climb.fireflies[0].place(twin.clock)).r < 90
  expect color_at(tab, twin, lamp).b < 150
  while twin.climb.spark.highest < 640.0 { play_frame(edit twin, none) }
  expect color_at(tab, twin, lamp).b > 220
}

test "the title and the gauges fit a phone" {
  set_time_limit(2m)
  tab = open_game()
  tab.resize(360, 680)
  expect not tab.overflows_horizontally(css(".title"))
  tab.click(css("#tower-spire"))
  expect tab.bounding_boxes(css(".tally dd")).all(box => not box.overlaps(tab.bounding_box("Mute")))
  expect not tab.overflows_horizontally(css("footer"))
}

test "pressing things at random breaks nothing" {
  set_time_limit(5m)
  expect open_game().run_random_steps(30) succeeds
}
