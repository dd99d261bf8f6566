import ./samples { ladder }
import ./spark { spark_at_gap }

fn climb_past(fireflies: [Firefly]) -> Climb {
  Climb(ladder([(0.0, 170.0), (700.0, 170.0)]), fireflies)
}

fn blow(edit climb: Climb, side: Side?, ticks: Int) -> List<Event> {
  var events = List<Event>()
  for _ in 0..ticks { events.append(climb.tick(side)) }
  events
}

fn worker(x: F64, y: F64) -> Firefly { Firefly { home: Vector(x, y) } }

test "an arc that only floats through a firefly doesn't catch it" {
  var climb = climb_past([worker(0.0, 300.0)])
  expect blow(edit climb, none, 600) == [:finished]
  expect climb.caught_count() == 0 and climb.charge == 0
}

test "a loop catches the firefly on its side, once" {
  var climb = climb_past([worker(130.0, 180.0), worker(-130.0, 180.0)])
  _ = blow(edit climb, :right, 100)
  expect climb.fireflies.map(firefly => firefly.is_caught()) == [true, false]
  expect climb.charge == 10
}

test "three in one loop are worth 10, 20 and 30, and a later one is worth 10 again" {
  var climb = climb_past([
    worker(120.0, 170.0), worker(130.0, 185.0), worker(135.0, 175.0), worker(-130.0, 500.0),
  ])
  _ = blow(edit climb, :right, 100)
  expect climb.charge == 60
  _ = blow(edit climb, none, 150)
  _ = blow(edit climb, :left, 100)
  expect climb.charge == 70
}

test "a queen has to be held for longer, and a snap lets her go" {
  var climb = climb_past([Firefly { home: Vector(220.0, 220.0), kind: :queen }])
  while climb.snaps == 0 { _ = climb.tick(:right) }
  expect climb.fireflies[0].held_ticks > Kind.worker.ticks_to_catch
  expect blow(edit climb, none, 70) == [:struck]
  expect climb.fireflies[0].held_ticks == 0 and climb.charge == 0 and climb.snaps == 1
}

test "nothing more happens at the top" {
  var climb = climb_past([])
  _ = blow(edit climb, none, 600)
  (ticks, points) = (climb.ticks, climb.spark.points())
  expect blow(edit climb, :left, 200) == []
  expect climb.ticks == ticks and climb.spark.points() == points
}

test "the first foot at the top waits for the other" {
  side = each(Side.left, Side.right)
  var climb = climb_past([])
  _ = blow(edit climb, none, 480)
  while max(climb.spark.arc.left.height, climb.spark.arc.right.height) < 700.0 {
    expect climb.tick(side) == []
  }

  expect not climb.is_finished()
  expect blow(edit climb, none, 100) == [:finished]
  expect climb.spark.arc.left.height == 700.0 and climb.spark.arc.right.height == 700.0
}

// Slips a firefly that's all but caught into the middle of the arc's loop, and plays a tick.
pub fn catch_at_once(edit climb: Climb, kind: Kind) {
  points = climb.spark.points()
  home = points[16].toward(points[32], 0.5)
  climb.fireflies.push(Firefly { home, kind, held_ticks: kind.ticks_to_catch - 1 })
  expect climb.tick(:right) is [:caught(_)]
}

test "a queen who's caught a second after a worker is worth double, but not a tick later" {
  (ticks_apart, charge) = each((1, 110), (60, 110), (61, 60))
  var climb = climb_past([])
  _ = blow(edit climb, :right, 55)
  catch_at_once(edit climb, :worker)
  _ = blow(edit climb, :right, ticks_apart - 1)
  catch_at_once(edit climb, :queen)
  expect climb.charge == charge
}

// The climb as it would be if its arc were struck at a gap part of the way up.
pub fn climb_from_gap(climb: Climb, gap: F64) -> Climb {
  Climb { ..climb, spark: spark_at_gap(climb.spark.tower, gap) }
}
