import ./ascent { Ascent }
import ./climb { Catch }
import ./routes { route_breath }
import ./vector { Side }

// A score's letters are 26 tall. "+150" is about 72 wide, and "Clean +20" about 146.
fn do_scores_overlap(a: Flash, b: Flash) -> Bool {
  (some(here), some(there)) = (a.score_place(), b.score_place()) else return false
  room = 72.0 + 37.0 * F64([a, b].count(flash => flash.event is :passed_clean(_)))
  (here.x - there.x).abs() < room and (here.y - there.y).abs() < 26.0
}

fn are_scores_apart(flashes: [Flash]) -> Bool {
  flashes.all(a => flashes.count(b => do_scores_overlap(a, b)) <= 1)
}

test "the scores of the fourth tower's first three catches never overlap" {
  var ascent = Ascent(:tower(:gallery)), catch_ticks = List<Int>()
  while ascent.clock < 345 {
    events = ascent.tick(route_breath(:gallery, ascent.clock))
    if events.any(event => event is :caught(_)) { catch_ticks.push(ascent.clock) }
    expect are_scores_apart(ascent.flashes)
  }

  expect catch_ticks == [219, 230, 244]
}

test "scores stay apart, however close together in place and time they're earned" (
  scores: List<(i8, i8, u8, Bool)>,
) {
  var flashes = List<Flash>()
  for (x, y, ticks, is_bonus) in scores {
    prize = Catch { place: Vector(F64(x), F64(y)), kind: :worker, chain: 1 }
    flashes.push(Flash(if is_bonus { :passed_clean(F64(y)) } else { :caught(prize) }, flashes))
    expect are_scores_apart(flashes)
    for edit flash in flashes { flash.age += Int(ticks) % 30 }
    expect are_scores_apart(flashes)
  }
}

fn scores_showing(ascent: Ascent) -> List<(Text, Vector)> {
  ascent.flashes.filter_map(flash => (try flash.score_words(), try flash.score_place()))
}

test "a clean floor's score floats up from its gap" {
  var ascent = Ascent(:tower(:cellar))
  while ascent.clock < 467 { _ = ascent.tick(none) }
  expect scores_showing(ascent) == []
  _ = ascent.tick(none)
  expect scores_showing(ascent) == [("Clean +20", Vector(0.0, 654.0))]
  while ascent.clock < 518 { _ = ascent.tick(none) }
  expect scores_showing(ascent) == [("Clean +20", Vector(0.0, 689.0))]
}

test "a spoiled floor shows nothing" {
  var ascent = Ascent(:tower(:cellar))
  while ascent.clock < 817 {
    _ = ascent.tick(if ascent.clock < 279 { Side.right } else { none })
  }

  expect ascent.floors_passed() == 1 and ascent.flashes == []
}
