import test_tabs { TestColor, css, wait }
import ./playing { length_percent, open_game, tally }
import ./rules/ascent { Ascent }
import ./rules/vector { Vector }
import ./watching { Watch, is_white_hot }

with test_tabs

fn is_green(color: TestColor) -> Bool { color.g > 150 and color.g > color.r + 40 }

test "a shortcut shows in green before the arc jumps, and the feet glow on their wires" {
  set_time_limit(2m)
  var watch = Watch(:cellar)
  watch.blow(:right)
  watch.play_until(now => (now.glimmer?.ticks else 0) >= 40)
  spark = copy watch.spark()
  glimmer = spark.glimmer else panic("the glimmer has gone")
  line = glimmer.shortcut.line(spark.points(), spark.tower)
  expect is_green(watch.color_at(line.from.toward(line.to, 0.5)))
  expect is_white_hot(watch.color_at(spark.tower.left.trunk.at(spark.arc.left.height)))
  expect is_white_hot(watch.color_at(spark.tower.right.trunk.at(spark.arc.right.height)))
  expect watch.color_at(spark.points()[24]).b > 150
  expect watch.color_at(Vector(-150.0, 200.0)).b < 90

  before = length_percent(watch.tab)
  for _ in 0..2 { watch.play_frame() }
  expect length_percent(watch.tab) < before - 10 and tally(watch.tab)[2] == "0"
}

test "a frame that stalls for a second plays just a tenth of one" {
  set_time_limit(2m)
  tab = open_game()
  tab.set_frame_rate(1)
  wait(2s)
  tab.click(css("#tower-cellar"))
  tab.key_down("right")
  var twin = Ascent(:tower(:cellar))
  for _ in 0..8 {
    wait(1s)
    for _ in 0..6 { _ = twin.tick(:right) }
    expect length_percent(tab) == (100.0 * twin.climb.spark.strain()).to_int_clamped()
  }
}

test "a firefly shines until it's caught, and a gap's lamps light once it's passed" {
  set_time_limit(2m)
  var watch = Watch(:cellar)
  firefly = copy watch.twin.climb.fireflies[0]
  lamp = Vector(78.0, 640.0)
  watch.blow_until(none, 190)
  expect watch.color_at(firefly.place(watch.twin.clock)).r > 220
  expect watch.color_at(lamp).b < 90

  watch.blow_until(:right, 265)
  watch.blow(none)
  watch.play_until(spark => spark.highest >= 600.0)
  expect watch.color_at(firefly.place(watch.twin.clock)).r < 90
  expect watch.color_at(lamp).b < 150
  watch.play_until(spark => spark.highest >= 640.0)
  expect watch.color_at(lamp).b > 220
}

test "the title and the gauges fit a phone" {
  set_time_limit(2m)
  tab = open_game()
  tab.resize(360, 680)
  expect not tab.overflows_horizontally(css(".title"))
  tab.click(css("#tower-spire"))
  expect tab.bounding_boxes(css(".tally dd")).all(box => not box.overlaps(tab.bounding_box("Mute")))
  expect not tab.overflows_horizontally(css("footer"))
}

test "pressing things at random breaks nothing" {
  set_time_limit(5m)
  expect open_game().run_random_steps(30) succeeds
}
