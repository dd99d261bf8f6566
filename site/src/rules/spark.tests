import ./floor { stack }
import ./floors
import ./samples { hourglasses, ladder }
import ./wire { Foot }

// Ticks until the arc makes this move, and returns how many ticks that took.
fn run_until(edit spark: Spark, move: Move, breath: F64 = 0.0) -> Int {
  for ticks in 1..=2000 {
    if spark.tick(breath) == move { return ticks }
  }

  panic("the arc never made that move")
}

fn shaft(width: F64) -> Spark { Spark(ladder([(0.0, width), (2000.0, width)])) }

test "an arc that outgrows its reach snaps, and restarts at the highest narrow gap passed" {
  var spark = Spark(hourglasses())
  for _ in 0..2 {
    _ = run_until(edit spark, :snapped)
    expect spark.strain() > 1.0 and not spark.is_lit()
    expect 600.0 < spark.highest < 1000.0
    expect run_until(edit spark, :struck) == 70
    points = spark.points()
    expect points[0] == Vector(-20.0, 600.0) and points[48] == Vector(20.0, 600.0)
  }
}

test "an arc that snaps before any gap restarts at the bottom" {
  var spark = shaft(200.0)
  _ = run_until(edit spark, :snapped, breath: 1.0)
  _ = run_until(edit spark, :struck)
  expect spark.arc.height() == 0.0
}

test "between close wires, a loop glimmers for three quarters of a second and is then cut off" {
  var spark = shaft(50.0)
  while spark.glimmer is none { expect spark.tick(1.0) == :climbed }
  for _ in 0..45 {
    expect spark.tick(1.0) == :climbed and spark.glimmer is not none
  }

  before = spark.strain()
  expect spark.tick(1.0) == :jumped
  expect spark.strain() < before / 2.0
}

test "a glimmer goes out with no jump if the arc is let go in time" {
  var spark = shaft(130.0)
  while spark.glimmer is none { expect spark.tick(1.0) == :climbed }
  for _ in 0..200 { expect spark.tick(0.0) == :climbed }
  expect spark.glimmer is none
}

// Cut this finely, a path can't step over any cold air.
fn resistance_in_small_steps(air: Air, points: [Vector]) -> F64 {
  air.resistance(path.spread(points, 10_000))
}

test "a loop that's blown back doesn't jump to a shortcut that has cooled meanwhile" {
  var spark = Spark(stack([floors.detour]).spark.tower)
  for _ in 0..283 { _ = spark.tick(0.0) }
  for _ in 0..59 { _ = spark.tick(-1.0) }
  expect spark.glimmer is not none
  while spark.glimmer is not none {
    before = copy spark
    expect spark.tick(1.0) != :jumped
      or resistance_in_small_steps(before.air, spark.points())
        < resistance_in_small_steps(before.air, before.points())
  }
}

test "a gap that only one foot has reached isn't passed, and the arc restarts below it" {
  (left, right, restart) = each((640.0, 560.0, 300.0), (560.0, 640.0, 300.0), (640.0, 600.0, 600.0))
  overstretched = Arc {
    left: Foot { height: left },
    right: Foot { height: right },
    beads: List.filled(47, Vector(0.0, 1200.0)),
  }

  var spark = Spark { tower: hourglasses(), arc: overstretched, highest: min(left, right) }
  expect spark.tick(0.0) == :snapped
  _ = run_until(edit spark, :struck)
  expect spark.arc.left.height == restart and spark.arc.right.height == restart
}

pub fn spark_at_gap(tower: Tower, gap: F64) -> Spark {
  Spark { tower, arc: struck_at(tower, gap), highest: gap }
}
