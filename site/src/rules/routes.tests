import ./ascent { Ascent }
import ./honors { Seal, earned_by }

test "every tower can be climbed with no snap, catching every firefly" {
  ends = [(2120, 310), (2491, 280), (3173, 330), (2937, 300), (4919, 580)]
  for level in Level.all {
    var ascent = Ascent(:tower(level))
    while not ascent.is_over() {
      _ = ascent.tick(route_breath(level, ascent.climb.ticks))
      expect ascent.climb.snaps == 0
    }

    expect ascent.climb.caught_count() == ascent.climb.fireflies.size
    expect (ascent.climb.ticks, ascent.climb.charge) == ends[Int(level)]
    expect earned_by(ascent.climb).seals == Seal.all
  }
}

test "only the first tower can be climbed by doing nothing" {
  for level in Level.all {
    var ascent = Ascent(:tower(level))
    while not ascent.is_over() and ascent.climb.snaps < 2 { _ = ascent.tick(none) }
    expect ascent.is_over() == (level == :cellar)
  }
}

// Blows in uneven puffs for 3000 ticks. It gives the ticks of the jumps and snaps, and the charge.
fn puffed_climb(level: Level) -> (List<Int>, List<Int>, Int) {
  var ascent = Ascent(:tower(level)), jumps = List<Int>(), snaps = List<Int>()
  puffs: List<Side?> = [Side.right, none, Side.left, Side.left, none, Side.right, none]
  while ascent.clock < 3000 {
    for event in ascent.tick(puffs[ascent.clock / 67 % puffs.size]) {
      if event is :jumped(_) { jumps.push(ascent.clock) }
      if event is :snapped(_) { snaps.push(ascent.clock) }
    }
  }

  (jumps, snaps, ascent.climb.charge)
}

// These were recorded from the game, so that a change to how it looks can't change how it plays.
test "the same blowing always gives the same jumps, snaps and charge" {
  expect puffed_climb(:cellar) == ([], [251, 691, 1159, 1628, 2097, 2566], 30)
  expect puffed_climb(:stair) == ([682, 948, 1006], [235, 1330, 1801, 2270, 2739], 30)
  expect puffed_climb(:loft) == ([521], [683, 1078, 1591, 2023, 2521, 2965], 80)
  expect puffed_climb(:gallery) == ([], [246, 690, 1161, 1629, 2098, 2567], 30)
  expect puffed_climb(:spire) == ([], [261, 715, 1184, 1653, 2122, 2591], 50)
}
