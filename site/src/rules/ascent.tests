import ./levels { Level }
import ./routes { route_breath }

// The widest window shows 231 below the camera's height, and no panel covers the 340 above it.
fn is_in_view(ascent: Ascent, height: F64) -> Bool { -200.0 < height - ascent.focus < 340.0 }

test "wherever the arc snaps, the snap is seen, then the gap, and then the new arc" (
  level: Level,
  route_beats: u8,
  side: Side,
) {
  set_time_limit(10m)
  var ascent = Ascent(:tower(level))
  while ascent.climb.snaps == 0 {
    if ascent.climb.is_finished() { return }
    is_on_route = ascent.clock < 20 * Int(route_beats)
    _ = ascent.tick(if is_on_route { route_breath(level, ascent.clock) } else { side })
  }

  snap = ascent.climb.spark.arc.height()
  gap = ascent.climb.spark.tower.gap_passed(ascent.climb.spark.highest)
  for since in 0..90 {
    if since <= 20 { expect is_in_view(ascent, snap) }
    if since >= 55 { expect is_in_view(ascent, gap) }
    if since >= 70 {
      expect ascent.climb.spark.points().all(point => is_in_view(ascent, point.y))
    }

    _ = ascent.tick(side)
  }
}

fn lose(course: Course, blowing: fn(Int) -> Side?) -> Ascent {
  var ascent = Ascent(course)
  while not ascent.is_over() { _ = ascent.tick(blowing(ascent.clock)) }
  expect ascent.climb.is_lost()
  ascent
}

test "in any storm, holding one key loses on the first floor, and the picture has all five snaps" {
  number = each(1, 7, 20270108, 99999999)
  (side, ticks, charge) = each((Side.right, 1848, 30), (Side.left, 1566, 0))
  ascent = lose(:storm(number), _ => side)
  expect (ascent.climb.ticks, ascent.climb.charge, ascent.climb.snaps) == (ticks, charge, 5)
  expect (ascent.floors_passed(), ascent.floors_entered()) == (0, 1)
  expect (ascent.exposure.traces + ascent.exposure.ghosts).count(trace => trace.cause == :snap) == 5
}

test "the first foot over a gap enters the next floor, and the second passes the last one" {
  var ascent = Ascent(:storm(1)), ticks_astride = 0
  while ascent.floors_passed() == 0 {
    _ = ascent.tick(if ascent.clock > 400 { Side.right } else { none })
    feet = [ascent.climb.spark.arc.left.height, ascent.climb.spark.arc.right.height]
    expect ascent.floors_entered() == (if feet.any(foot => foot > 640.0) { 2 } else { 1 })
    expect ascent.floors_passed() == (if feet.all(foot => foot >= 640.0) { 1 } else { 0 })
    if ascent.floors_entered() == 2 and ascent.floors_passed() == 0 { ticks_astride += 1 }
  }

  expect ticks_astride > 0
}
