// How an arc moves in one tick. It floats up, is blown about, and pulls itself taut. Speeds are in
// units per second.
import math { pi }
import ./arc { Arc, bead_count }
import ./fixtures { glass_radius, keep_off_glass }
import ./pace { tick_seconds }
import ./path
import ./tower { Tower, half_width }
import ./vector { Side, Vector }
import ./wire { Foot }

const buoyancy = 125.0
const crawl_speed = 78.0
const wind_speed = 250.0

// A loop of current pushes itself open, so a blown arc swells like a soap bubble and doesn't fold
// flat.
const swell_speed = 160.0

// How hard each unit of the arc's length pulls it straight. So a short arc bends easily, and a long
// one springs back.
const tension = 10.0

// Even the shortest arc pulls as if it were this much longer.
const tautness = 110.0

// No bead goes further than this in a tick, so none can skip through a baffle.
const longest_move = glass_radius * 0.6

// How far the arc's middle has to be to one side, for its feet to follow at a fork.
const least_lean = 12.0

// `breath` runs from -1, which is full to the left, to 1.
pub fn drifted(arc: Arc, tower: Tower, breath: F64) -> Arc {
  require arc.stands_in(tower)
  claim result.stands_in(tower)
  claim result.left.height >= arc.left.height and result.right.height >= arc.right.height

  points = arc.points(tower)
  last = points.size - 1
  left_goal = foot_goal(arc.left, arc.right, points[1] - points[0])
  right_goal = foot_goal(arc.right, arc.left, points[last - 1] - points[last])
  left = tower.left.crawl(arc.left, left_goal, lean(points))
  right = tower.right.crawl(arc.right, right_goal, lean(points))
  ends = (tower.left.place_of(left), tower.right.place_of(right))
  Arc { left, right, beads: drifted_beads(points, ends, tower, breath) }
}

// The side that the arc's middle is on, or none if it's about level with its feet.
pub fn lean(points: [Vector]) -> Side? {
  offset = points[points.size / 2].x - (points[0].x + points[points.size - 1].x) / 2.0
  if offset < -least_lean { :left } else if offset > least_lean { :right } else { none }
}

// A foot crawls faster when the arc pulls it upward, and when it has fallen behind the other.
fn foot_goal(foot: Foot, other: Foot, pull: Vector) -> F64 {
  pace = 0.7 + 0.45 * pull.unit().y + (other.height - foot.height) / 120.0
  foot.height + crawl_speed * pace.clamp(0.55, 1.6) * tick_seconds
}

fn drifted_beads(
  points: [Vector],
  ends: (Vector, Vector),
  tower: Tower,
  breath: F64,
) -> List<Vector> {
  last = points.size - 1
  length = max(path.length(points), 1.0)

  // Wind has less hold on a longer arc, which gives the player time to let go.
  grip = max(1.25 - length / 1300.0, 0.6)
  var moved: List<Vector> = [ends.0]
  for i in 1..last {
    wind = (breath + tower.draft_at(points[i].y)) * grip
    moved.push(points[i] + velocity(points, i, wind) * tick_seconds)
  }

  moved.push(ends.1)

  spacing = length / F64(last)
  pull_taut(edit moved, tension * (length + tautness) * tick_seconds / (spacing * spacing))
  for i in 1..last {
    moved[i] = points[i] + (moved[i] - points[i]).limited_to(longest_move)
  }

  // Spacing the beads out again cuts corners, so they have to be kept in after that too.
  keep_in(edit moved, tower)
  var spaced: List<Vector> = [ends.0] + path.spread(moved, bead_count) + [ends.1]
  keep_in(edit spaced, tower)
  spaced[1..=bead_count]
}

fn velocity(points: [Vector], i: Int, wind: F64) -> Vector {
  // Wind catches the middle of the arc, and hardly touches its ends.
  push = wind * (pi * F64(i) / F64(points.size - 1)).sin()
  outward = (points[i + 1] - points[i - 1]).unit().turned_left()

  // It also carries the hot air off sideways, and so takes away some of the arc's lift.
  lift = buoyancy * (1.0 - 0.65 * push.abs())
  Vector(wind_speed * push, lift) + outward * (swell_speed * push.abs())
}

fn keep_in(edit points: [Vector], tower: Tower) {
  for i in 1..points.size - 1 { points[i].x = points[i].x.clamp(-half_width, half_width) }
  keep_off_glass(edit points, tower.baffles)
}

// Draws each inner point toward its neighbors. Doing that a point at a time would blow up when the
// beads are close together, so this solves for all of them at once, by the Thomas algorithm.
fn pull_taut(edit points: [Vector], stiffness: F64) {
  last = points.size - 1
  var carried = List.filled(points.size, 0.0)
  for i in 1..last {
    divisor = 1.0 + stiffness * (2.0 - carried[i - 1])
    carried[i] = stiffness / divisor
    points[i] = (points[i] + points[i - 1] * stiffness) / divisor
  }

  for i in reverse 1..last { points[i] = points[i] + points[i + 1] * carried[i] }
}
