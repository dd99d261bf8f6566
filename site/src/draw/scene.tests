import test_tabs { TestColor, css, wait }
import ../playing { follow_route, look_away, open_game, start, tally }
import ../rules/vector { Vector }
import ../watching { Watch, brightness }

with test_tabs

test "the trunks and a branch show before the arc gets to them" {
  set_time_limit(2m)
  var watch = Watch(:stair)
  watch.play_frame()
  tower = watch.spark().tower
  for wire in [tower.left.trunk, tower.right.trunk, tower.right.branches[0].wire] {
    for height in [290.0, 350.0, 420.0] {
      expect watch.stands_out(wire.at(height), Vector(20.0, 0.0))
    }
  }
}

test "each fan shows on the wall that it blows from" {
  set_time_limit(5m)
  var watch = Watch(:loft)
  for hub in [Vector(-318.0, 330.0), Vector(318.0, 1020.0)] {
    watch.play_until(spark => spark.highest > max(hub.y - 450.0, 0.0))
    expect watch.stands_out(hub, Vector(-2.0 * hub.x, 0.0))
  }
}

test "the glass shelves and the post show from end to end" {
  set_time_limit(5m)
  var watch = Watch(:gallery)
  for baffle in copy watch.spark().tower.baffles[..3] {
    watch.play_until(spark => spark.highest > max(baffle.to.y - 450.0, 0.0))
    for share in [0.0, 0.5, 1.0] {
      expect watch.stands_out(baffle.from.toward(baffle.to, share), Vector(-25.0, -40.0))
    }
  }
}

test "the air glows where the arc has just been, and is dark again once it has cooled" {
  set_time_limit(2m)
  var watch = Watch(:cellar)
  watch.blow_until(none, 180)
  place = watch.spark().points()[24]
  watch.blow_until(none, 220)
  behind = watch.color_at(place)
  ahead = watch.color_at(place.toward(watch.spark().points()[24], 2.0))
  expect behind.b > ahead.b + 15
  watch.blow_until(none, 335)
  expect watch.color_at(place).b < ahead.b
}

// A square of 49 places round a center.
fn grid(center: Vector, spacing: F64) -> List<Vector> {
  List.filled_by(49, i => center + Vector(F64(i % 7 - 3), F64(i / 7 - 3)) * spacing)
}

test "the scene behind the title holds still just for someone who has asked for less motion" {
  set_time_limit(5m)
  is_reduced = each(false, true)
  tab = open_game()
  tab.set_reduced_motion(is_reduced)
  pictures = List.filled_by(2, _ => {
    wait(2s)
    grid(Vector(430.0, 190.0), 28.0).map(pixel => tab.color_at(css("#stage"), pixel.x, pixel.y))
  })

  expect (pictures[0] == pictures[1]) == is_reduced
}

fn colors_at(watch: Watch, places: [Vector]) -> List<TestColor> {
  places.map(place => watch.color_at(place))
}

test "less motion stills a fan's blades, its draft and the gears" {
  set_time_limit(5m)
  is_reduced = each(false, true)
  var watch = Watch(:loft)
  watch.tab.set_reduced_motion(is_reduced)

  // The camera holds still just after a snap. These are all far from the arc's embers.
  watch.blow_until(none, 150)
  watch.blow(:right)
  watch.play_until(spark => not spark.is_lit())
  blades = grid(Vector(-318.0, 330.0), 8.0)
  drafts = List.filled_by(100, i => Vector(-150.0 - 60.0 * F64(i % 2), 230.0 + 2.0 * F64(i)))
  gears = grid(Vector(-255.0, 552.0), 12.0)
  before = [blades, drafts, gears].map(places => colors_at(watch, places))
  for _ in 0..2 { watch.play_frame() }
  for i, places in [blades, drafts, gears] {
    expect (colors_at(watch, places) == before[i]) == is_reduced
  }
}

test "less motion stills a firefly's wings and pulse, but it goes on hovering" {
  set_time_limit(5m)
  is_reduced = each(false, true)
  var watch = Watch(:cellar), wing = List<Int>(), halo = List<Int>()
  watch.tab.set_reduced_motion(is_reduced)
  watch.resize(1280, 800)
  for _ in 0..16 {
    watch.play_frame()
    place = watch.twin.climb.fireflies[0].place(watch.twin.clock)
    expect watch.color_at(place).r == 255
    wing.push(watch.color_at(place + Vector(10.0, 3.0)).b)
    color = watch.color_at(place - Vector(0.0, 10.0))
    halo.push(color.r - color.b)
  }

  expect (spread(wing) < 14, spread(halo) < 14) == (is_reduced, is_reduced)
}

fn spread(values: [Int]) -> Int { values.sorted()[values.size - 1] - values.sorted()[0] }

test "a still fan has an arrow whose head is at the end that it blows toward" {
  set_time_limit(5m)
  var watch = Watch(:loft)
  watch.tab.set_reduced_motion(true)
  for (height, way) in [(330.0, 1.0), (1020.0, -1.0)] {
    watch.play_until(spark => spark.highest > max(height - 400.0, 0.0))
    expect watch.stands_out(Vector(-220.0 * way, height), Vector(0.0, 20.0))
    expect watch.stands_out(Vector(-181.0 * way, height + 9.0), Vector(-74.0 * way, 0.0))
  }
}

test "less motion doesn't change a climb" {
  set_time_limit(10m)
  tab = start(:stair)
  tab.set_reduced_motion(true)
  look_away(tab)
  follow_route(tab, :stair)
  expect tally(tab) == ["280 kV", "9 of 9", "0"]
}
