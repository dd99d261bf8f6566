import test_tabs { BrowserTab, css, wait }
import ./playing { look_away, open_game }
import ./rules/ascent { Ascent }
import ./rules/routes { route_breath }
import ./watching { is_white_hot }

with test_tabs

// The scene behind the title, once the first tower is over and the second has begun.
fn second_tower_at(tick: Int) -> Ascent {
  var first = Ascent(:tower(:cellar)), second = Ascent(:tower(:stair))
  while not first.is_over() { _ = first.tick(route_breath(:cellar, first.clock)) }
  expect first.clock < tick
  while first.clock + second.clock < tick { _ = second.tick(route_breath(:stair, second.clock)) }
  second
}

// A window of 640 by 385 shows the tower at half size, with its center line 67% of the way across.
fn shows_both_feet(tab: BrowserTab, scene: Ascent) -> Bool {
  points = scene.climb.spark.points()
  [points[0], points[48]].all(foot => {
    (x, y) = (0.67 * 640.0 + foot.x / 2.0, 0.7 * 385.0 - (foot.y - scene.focus) / 2.0)
    is_white_hot(tab.color_at(css("#stage"), x, y))
  })
}

test "the title's arc goes on to the second tower, earns nothing, and ignores R and P" {
  set_time_limit(5m)
  tab = open_game()
  untouched = tab.screen()
  look_away(tab)
  wait(39s)
  tab.resize(640, 385)
  wait(1s)
  expect shows_both_feet(tab, second_tower_at(2400))
  expect tab.count(css(".seal")) == 15 and tab.count(css(".earned")) == 0
  expect tab.texts(css(".tower small"))
    == ["Loops and shortcuts", "Branching wires", "Fans", "Baffles", "Everything at once"]
  expect tab.stored_keys(:local).is_empty()

  for key in ["r", "p"] { tab.press(key) }
  wait(1s)
  expect tab.screen() == untouched and shows_both_feet(tab, second_tower_at(2460))
}
