import ./climb { Catch }
import ./levels { Level }
import ./routes { route_breath }

// The widest window shows 231 below the camera's height, and no panel covers the 340 above it.
fn is_in_view(ascent: Ascent, height: F64) -> Bool { -200.0 < height - ascent.focus < 340.0 }

test "wherever the arc snaps, the snap is seen, then the gap, and then the new arc" (
  level: Level,
  route_beats: u8,
  side: Side,
) {
  set_time_limit(10m)
  var ascent = Ascent(:tower(level))
  while ascent.climb.snaps == 0 {
    if ascent.climb.is_finished() { return }
    is_on_route = ascent.clock < 20 * Int(route_beats)
    _ = ascent.tick(if is_on_route { route_breath(level, ascent.clock) } else { side })
  }

  snap = ascent.climb.spark.arc.height()
  gap = ascent.climb.spark.tower.gap_passed(ascent.climb.spark.highest)
  for since in 0..90 {
    if since <= 20 { expect is_in_view(ascent, snap) }
    if since >= 55 { expect is_in_view(ascent, gap) }
    if since >= 70 {
      expect ascent.climb.spark.points().all(point => is_in_view(ascent, point.y))
    }

    _ = ascent.tick(side)
  }
}

// A score's letters are 26 tall, and "+150" is about 72 wide.
fn are_scores_apart(flashes: [Flash]) -> Bool {
  places = flashes.filter_map(flash => flash.score_place())
  places.all(a => places.count(b => (a.x - b.x).abs() < 72.0 and (a.y - b.y).abs() < 26.0) == 1)
}

test "the scores of the fourth tower's first three catches never overlap" {
  var ascent = Ascent(:tower(:gallery)), catch_ticks = List<Int>()
  while ascent.clock < 345 {
    events = ascent.tick(route_breath(:gallery, ascent.clock))
    if events.any(event => event is :caught(_)) { catch_ticks.push(ascent.clock) }
    expect are_scores_apart(ascent.flashes)
  }

  expect catch_ticks == [219, 230, 244]
}

test "scores stay apart, however close together in place and time their catches are" (
  catches: List<(i8, i8, u8)>,
) {
  var flashes = List<Flash>()
  for (x, y, ticks) in catches {
    prize = Catch { place: Vector(F64(x), F64(y)), kind: :worker, chain: 1 }
    flashes.push(Flash(:caught(prize), flashes))
    expect are_scores_apart(flashes)
    for edit flash in flashes { flash.age += Int(ticks) % 30 }
    expect are_scores_apart(flashes)
  }
}
