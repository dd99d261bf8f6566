import ./climb { Climb }
import ./floor { Floor, stack }
import ./floors
import ./path { Segment }
import ./storm { storm_floors }
import ./tower { half_width, narrow }
import ./vector { Side, Vector }
import ./wire { Electrode, Wire }

fn wires_of(electrode: Electrode) -> List<Wire> {
  electrode.branches.map(branch => branch.wire) + [electrode.trunk]
}

fn pieces(points: [Vector]) -> List<Segment> {
  List.filled_by(points.size - 1, i => Segment { from: points[i], to: points[i + 1] })
}

fn touches(point: Vector, electrode: Electrode) -> Bool {
  wires_of(electrode).any(wire => pieces(wire.points).any(piece => piece.distance_to(point) < 1e-6))
}

// The five towers' floors, the storm kinds both ways round, and three storms.
fn floor_plans() -> List<List<Floor>> {
  Level.all.map(level => level.floors())
    + [floors.storm_kinds + floors.storm_kinds.map(kind => kind.mirrored())]
    + [storm_floors(1), storm_floors(20270108), storm_floors(99999999)]
}

fn floor_heights(plan: [Floor]) -> List<F64> {
  var heights: List<F64> = [0.0]
  for i, floor in plan { heights.push(heights[i] + floor.height) }
  heights
}

test "opposite wires never meet, and are narrow only at the gaps between floors" {
  for plan in floor_plans() {
    tower = stack(plan).spark.tower
    gaps = floor_heights(plan)
    expect tower.gaps() == gaps and stack(plan).floor_tops == gaps[1..]
    for point in wires_of(tower.left).flat_map(wire => wire.points) {
      for right in wires_of(tower.right).filter(wire => wire.spans(point.y)) {
        width = right.at(point.y).x - point.x
        expect width > 39.9
        expect width > narrow or gaps.any(gap => gap.is_near(point.y, 90.0))
      }
    }
  }
}

test "every wire runs upward inside the walls, and clear of the glass" {
  for plan in floor_plans() {
    tower = stack(plan).spark.tower
    for piece in (wires_of(tower.left) + wires_of(tower.right)).flat_map(
      wire => pieces(wire.points)
    ) {
      expect piece.from.y < piece.to.y and piece.to.x.abs() < half_width
      expect tower.baffles.all(baffle => baffle.gap_to(piece) > 20.0)
    }
  }
}

// This judges by where the arc's points really are, and doesn't ask the rules.
fn tick_and_check(edit climb: Climb, blowing: Side?) {
  before = climb.spark.points()
  events = climb.tick(blowing)
  points = climb.spark.points()
  tower = climb.spark.tower
  expect points.all(point => point.x.abs() <= half_width + 11.0 and point.y.is_finite())
  expect pieces(points).all(piece => tower.baffles.all(baffle => baffle.gap_to(piece) > 0.0))
  if climb.ticks % 10 == 0 or not events.is_empty() {
    expect touches(points[0], tower.left) and touches(points[48], tower.right)
  }

  // Short of a jump or a restart, no part of the arc leaps.
  if not events.any(event => event is :jumped(_) | :struck) {
    for i, point in points { expect point.distance_to(before[i]) < 25.0 }
  }
}

test "however it's blown, the arc stays on its wires and out of the glass" (
  pick: u8,
  puffs: List<(Side?, u8)>,
) {
  set_time_limit(5m)
  choices = floor_plans().flat_map(plan => plan)
  var climb = stack([choices[Int(pick) % choices.size]])
  while climb.ticks < 700 and not climb.is_finished() {
    for (blowing, ticks) in puffs {
      for _ in 0..min(Int(ticks), 700 - climb.ticks) { tick_and_check(edit climb, blowing) }
    }

    tick_and_check(edit climb, none)
  }
}

test "a taut arc doesn't cut through the tip of a glass post" {
  var climb = stack([floors.post])
  while climb.snaps == 0 and not climb.is_finished() { tick_and_check(edit climb, none) }
  expect climb.snaps == 1
}
