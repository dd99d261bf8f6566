import test_tabs
import ../rules/vector { Vector }
import ../watching { Watch }

with test_tabs

test "the trunks and a branch show before the arc gets to them" {
  set_time_limit(2m)
  var watch = Watch(:stair)
  watch.play_frame()
  tower = watch.spark().tower
  for wire in [tower.left.trunk, tower.right.trunk, tower.right.branches[0].wire] {
    for height in [290.0, 350.0, 420.0] {
      expect watch.stands_out(wire.at(height), Vector(20.0, 0.0))
    }
  }
}

test "each fan shows on the wall that it blows from" {
  set_time_limit(5m)
  var watch = Watch(:loft)
  for hub in [Vector(-318.0, 330.0), Vector(318.0, 1020.0)] {
    watch.play_until(spark => spark.highest > max(hub.y - 450.0, 0.0))
    expect watch.stands_out(hub, Vector(-2.0 * hub.x, 0.0))
  }
}

test "the glass shelves and the post show from end to end" {
  set_time_limit(5m)
  var watch = Watch(:gallery)
  for baffle in copy watch.spark().tower.baffles[..3] {
    watch.play_until(spark => spark.highest > max(baffle.to.y - 450.0, 0.0))
    for share in [0.0, 0.5, 1.0] {
      expect watch.stands_out(baffle.from.toward(baffle.to, share), Vector(-25.0, -40.0))
    }
  }
}

test "the air glows where the arc has just been, and is dark again once it has cooled" {
  set_time_limit(2m)
  var watch = Watch(:cellar)
  watch.blow_until(none, 180)
  place = watch.spark().points()[24]
  watch.blow_until(none, 220)
  behind = watch.color_at(place)
  ahead = watch.color_at(place.toward(watch.spark().points()[24], 2.0))
  expect behind.b > ahead.b + 15
  watch.blow_until(none, 335)
  expect watch.color_at(place).b < ahead.b
}
