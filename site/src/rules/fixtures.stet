// What stands in the arc's way: fans that push it, and glass that it can't pass through.
import ./path { Segment }
import ./vector { Side, Vector }

// How far above and below a fan its draft is felt.
pub const draft_radius = 130.0

// A fan on the wall, which blows right across the tower.
pub data Fan { height: F64, toward: Side }

// The fan's push at a height, where 1 is as strong as the player's breath, and left is negative.
pub fn Fan.draft_at(self, height: F64) -> F64 {
  offset = (height - @height) / draft_radius
  @toward.sign * max(0.0, 1.0 - offset * offset)
}

// A baffle is the glass within this distance of a segment.
pub const glass_radius = 11.0

// Pushes a line out of the glass, without moving its two ends.
pub fn keep_off_glass(edit points: [Vector], baffles: [Segment]) {
  last = points.size - 1
  for i in 1..last { points[i] = outside_glass(points[i], baffles) }

  // A baffle's tip would work in between two points like a wedge, so it pushes on both of them.
  for tip in baffles.flat_map(baffle => [baffle.from, baffle.to]) {
    for i in 2..last {
      away = Segment { from: points[i - 1], to: points[i] }.nearest_to(tip) - tip
      if away.length() >= glass_radius { continue }
      push = away.unit() * glass_radius - away
      points[i - 1] += push
      points[i] += push
    }
  }
}

// Moves a point that has sunk into the glass back to its surface.
fn outside_glass(point: Vector, baffles: [Segment]) -> Vector {
  for baffle in baffles {
    core = baffle.nearest_to(point)
    if core.distance_to(point) < glass_radius { return core + (point - core).unit() * glass_radius }
  }

  point
}

// A line may graze the glass, since an arc that rests on a baffle has to be able to jump off it.
pub fn is_clear(line: Segment, baffles: [Segment]) -> Bool {
  baffles.all(baffle => baffle.gap_to(line) > glass_radius * 0.8)
}
