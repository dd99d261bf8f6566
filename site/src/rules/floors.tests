// The hints' advice has to work, with the loose timing of a person who has just read it.
import ./climb { Climb, climb_from_gap }
import ./floor { stack }
import ./pilot { known_kinds, pass_floor }

// One try at a floor, blowing right at the ticks that are picked.
fn try_floor(floor: Floor, is_blowing: fn(Int) -> Bool) -> Climb {
  var climb = stack([floor])
  while climb.snaps == 0 and not climb.is_finished() {
    _ = climb.tick(if is_blowing(climb.ticks) { Side.right } else { none })
  }

  climb
}

fn puff(floor: Floor, start: Int, ticks: Int) -> Climb {
  try_floor(floor, tick => start <= tick < start + ticks)
}

// These were recorded from the game, so that a shared number goes on meaning the same shapes.
test "each kind of floor, left alone, reaches its top or first snaps at its own tick" {
  topped = [
    (vase, 468), (slalom, 631), (throne, 483), (throat, 527), (belly, 603), (detour, 628),
    (dead_end, 600), (breeze, 517), (crosswinds, 731), (cabinet, 525), (funnel, 609), (lure, 627),
    (lyre, 663), (flue, 619), (louvers, 752), (alembic, 811),
  ]

  for (kind, tick) in topped {
    climb = puff(kind, 0, 0)
    expect (climb.ticks, climb.snaps, climb.is_finished()) == (tick, 0, true)
  }

  for (kind, tick) in [(chasm, 399), (gale, 254), (post, 570), (island, 713)] {
    climb = puff(kind, 0, 0)
    expect (climb.ticks, climb.snaps, climb.is_finished()) == (tick, 1, false)
  }
}

test "the chasm, the gale and the post each snap an arc that's left alone" {
  expect puff(each(chasm, gale, post), 0, 0).snaps == 1
}

test "letting go a quarter of a second after the warning saves the arc, all over the first tower" {
  set_time_limit(5m)
  (floor, side) = (each(vase, slalom, throat, throne), each(Side.left, Side.right))
  var idle = stack([floor]), warnings = 0
  while not idle.is_finished() {
    var climb = copy idle
    while not (climb.spark.is_straining() or climb.is_finished()) { _ = climb.tick(side) }
    if climb.spark.is_straining() { warnings += 1 }
    for tick in 0..120 {
      _ = climb.tick(if tick < 15 { side } else { none })
    }

    expect climb.snaps == 0
    for _ in 0..20 { _ = idle.tick(none) }
  }

  expect warnings > 0
}

test "leaning toward the inner branch crosses the chasm" {
  expect puff(chasm, each(72, 108, 144), 70).is_finished()
}

test "blowing against the gale gets through it" {
  expect puff(gale, each(120, 180, 228), 150).is_finished()
}

test "a sideways puff frees an arc that's snagged on the post" {
  expect puff(post, each(240, 300, 360), 45).is_finished()
}

test "a puff is all that the breeze needs" {
  expect puff(breeze, 0, 0).caught_count() == 0
  climb = puff(breeze, each(156, 204, 252), 20)
  expect climb.is_finished() and climb.caught_count() == 2
}

test "a loop that starts well below a queen holds her" {
  climb = puff(throne, each(160, 190, 220), 100)
  expect climb.is_finished() and climb.caught_count() == 1
}

test "a foot that takes the dead end jumps back, and the climb goes on" {
  var climb = stack([dead_end]), was_stranded = false
  while climb.snaps == 0 and not climb.is_finished() {
    _ = climb.tick(if 110 <= climb.ticks < 160 { Side.right } else { none })
    if climb.spark.tower.right.strands(climb.spark.arc.right) { was_stranded = true }
  }

  expect was_stranded and climb.is_finished()
}

test "each storm kind has fireflies, and at least two of a fork, a fan and glass" {
  expect storm_kinds.size == 6
  for kind in storm_kinds {
    expect not kind.fireflies.is_empty()
    expect [kind.forks.size, kind.fans.size, kind.baffles.size].count(size => size > 0) >= 2
  }
}

fn can_be_passed(floor: Floor, base: F64) -> Bool {
  below = Floor { height: base, bends: [bend(base / 2.0, -200, 200)] }
  var climb = climb_from_gap(stack([below, floor]), base)
  pass_floor(edit climb, floor, base) is not none and climb.is_finished()
}

// The wires wander by their height in the tower, so a floor is a little different in each place.
test "wherever a floor stands, and either way round, it can be passed without a snap" {
  set_time_limit(5m)
  kind = known_kinds()[each(0..20)]
  for base in 640..13_000 by 820 {
    expect can_be_passed(kind, F64(base)) and can_be_passed(kind.mirrored(), F64(base))
  }
}

test "the island snaps an arc that's left alone, and the lure strands it" {
  expect puff(island, 0, 0).snaps == 1
  var climb = stack([lure])
  for _ in 0..400 {
    if not climb.spark.tower.left.strands(climb.spark.arc.left) { _ = climb.tick(none) }
  }

  expect climb.spark.tower.left.strands(climb.spark.arc.left)
}
