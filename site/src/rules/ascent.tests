import ./climb { Catch }
import ./levels { Level }
import ./routes { route_breath }

// The widest window shows 231 below the camera's height, and no panel covers the 340 above it.
fn is_in_view(ascent: Ascent, height: F64) -> Bool { -200.0 < height - ascent.focus < 340.0 }

test "wherever the arc snaps, the snap is seen, then the gap, and then the new arc" (
  level: Level,
  route_beats: u8,
  side: Side,
) {
  set_time_limit(10m)
  var ascent = Ascent(:tower(level))
  while ascent.climb.snaps == 0 {
    if ascent.climb.is_finished() { return }
    is_on_route = ascent.clock < 20 * Int(route_beats)
    _ = ascent.tick(if is_on_route { route_breath(level, ascent.clock) } else { side })
  }

  snap = ascent.climb.spark.arc.height()
  gap = ascent.climb.spark.tower.gap_passed(ascent.climb.spark.highest)
  for since in 0..90 {
    if since <= 20 { expect is_in_view(ascent, snap) }
    if since >= 55 { expect is_in_view(ascent, gap) }
    if since >= 70 {
      expect ascent.climb.spark.points().all(point => is_in_view(ascent, point.y))
    }

    _ = ascent.tick(side)
  }
}

// A score's letters are 26 tall. "+150" is about 72 wide, and "Clean +20" about 146.
fn do_scores_overlap(a: Flash, b: Flash) -> Bool {
  (some(here), some(there)) = (a.score_place(), b.score_place()) else return false
  room = 72.0 + 37.0 * F64([a, b].count(flash => flash.event is :passed_clean(_)))
  (here.x - there.x).abs() < room and (here.y - there.y).abs() < 26.0
}

fn are_scores_apart(flashes: [Flash]) -> Bool {
  flashes.all(a => flashes.count(b => do_scores_overlap(a, b)) <= 1)
}

test "the scores of the fourth tower's first three catches never overlap" {
  var ascent = Ascent(:tower(:gallery)), catch_ticks = List<Int>()
  while ascent.clock < 345 {
    events = ascent.tick(route_breath(:gallery, ascent.clock))
    if events.any(event => event is :caught(_)) { catch_ticks.push(ascent.clock) }
    expect are_scores_apart(ascent.flashes)
  }

  expect catch_ticks == [219, 230, 244]
}

test "scores stay apart, however close together in place and time they're earned" (
  scores: List<(i8, i8, u8, Bool)>,
) {
  var flashes = List<Flash>()
  for (x, y, ticks, is_bonus) in scores {
    prize = Catch { place: Vector(F64(x), F64(y)), kind: :worker, chain: 1 }
    flashes.push(Flash(if is_bonus { :passed_clean(F64(y)) } else { :caught(prize) }, flashes))
    expect are_scores_apart(flashes)
    for edit flash in flashes { flash.age += Int(ticks) % 30 }
    expect are_scores_apart(flashes)
  }
}

fn scores_showing(ascent: Ascent) -> List<(Text, Vector)> {
  ascent.flashes.filter_map(flash => (try flash.score_words(), try flash.score_place()))
}

test "a clean floor's score floats up from its gap" {
  var ascent = Ascent(:tower(:cellar))
  while ascent.clock < 467 { _ = ascent.tick(none) }
  expect scores_showing(ascent) == []
  _ = ascent.tick(none)
  expect scores_showing(ascent) == [("Clean +20", Vector(0.0, 654.0))]
  while ascent.clock < 518 { _ = ascent.tick(none) }
  expect scores_showing(ascent) == [("Clean +20", Vector(0.0, 689.0))]
}

test "a spoiled floor shows nothing" {
  var ascent = Ascent(:tower(:cellar))
  while ascent.clock < 817 {
    _ = ascent.tick(if ascent.clock < 279 { Side.right } else { none })
  }

  expect ascent.floors_passed() == 1 and ascent.flashes == []
}

fn lose(course: Course, blowing: fn(Int) -> Side?) -> Ascent {
  var ascent = Ascent(course)
  while not ascent.is_over() { _ = ascent.tick(blowing(ascent.clock)) }
  expect ascent.climb.is_lost()
  ascent
}

test "in any storm, holding one key loses on the first floor, and the picture has all five snaps" {
  number = each(1, 7, 20270108, 99999999)
  (side, ticks, charge) = each((Side.right, 1848, 30), (Side.left, 1566, 0))
  ascent = lose(:storm(number), _ => side)
  expect (ascent.climb.ticks, ascent.climb.charge, ascent.climb.snaps) == (ticks, charge, 5)
  expect (ascent.floors_passed(), ascent.floors_entered()) == (0, 1)
  expect (ascent.exposure.traces + ascent.exposure.ghosts).count(trace => trace.cause == :snap) == 5
}

test "the first foot over a gap enters the next floor, and the second passes the last one" {
  var ascent = Ascent(:storm(1)), ticks_astride = 0
  while ascent.floors_passed() == 0 {
    _ = ascent.tick(if ascent.clock > 400 { Side.right } else { none })
    feet = [ascent.climb.spark.arc.left.height, ascent.climb.spark.arc.right.height]
    expect ascent.floors_entered() == (if feet.any(foot => foot > 640.0) { 2 } else { 1 })
    expect ascent.floors_passed() == (if feet.all(foot => foot >= 640.0) { 1 } else { 0 })
    if ascent.floors_entered() == 2 and ascent.floors_passed() == 0 { ticks_astride += 1 }
  }

  expect ticks_astride > 0
}
