// A tower is a stack of floors. Each floor runs from one narrow gap up to the next, and its heights
// are measured from its own bottom.
import math { pi }
import ./climb { Climb }
import ./firefly { Firefly }
import ./fixtures { Fan }
import ./jar { Jar }
import ./path { Segment }
import ./tower { Tower }
import ./vector { Side, Vector }
import ./wire { Branch, Electrode, Wire }

// Where the two trunks are at a height.
pub data Bend { height: F64, left: F64, right: F64 }

// A branch of the trunk on `side`. It leaves at the height `from` and passes `through` some points.
// It then rejoins the trunk at the height `to`, if it has one.
pub data Fork { side: Side, from: F64, through: List<Vector>, to: F64? = none }

pub data Floor {
  height: F64,
  bends: List<Bend>,
  forks: List<Fork> = [],
  fans: List<Fan> = [],
  baffles: List<Segment> = [],
  fireflies: List<Firefly> = [],
  hint: Text = "",
}

const gap_width = 40.0
const wire_step = 10.0

pub fn Floor.hinted(self, hint: Str) -> Floor { Floor { ..self, hint } }

pub fn Floor.mirrored(self) -> Floor {
  Floor {
    ..self,
    bends: @bends.map(bend => Bend { ..bend, left: -bend.right, right: -bend.left }),
    forks: @forks.map(fork => Fork {
      ..fork,
      side: fork.side.opposite(),
      through: fork.through.map(flip),
    }),
    fans: @fans.map(fan => Fan { ..fan, toward: fan.toward.opposite() }),
    baffles: @baffles.map(glass => Segment { from: flip(glass.from), to: flip(glass.to) }),
    fireflies: @fireflies.map(firefly => Firefly { ..firefly, home: flip(firefly.home) }),
  }
}

fn flip(point: Vector) -> Vector { Vector(-point.x, point.y) }

// The height at which each floor begins, and then that of the very top. So floor `i` runs from
// edge `i` up to edge `i + 1`.
fn edges_of(floors: [Floor]) -> List<F64> {
  var edges: List<F64> = [0.0]
  for i, floor in floors { edges.push(edges[i] + floor.height) }
  edges
}

// The hint of the floor that a height is in.
pub fn hint_at(floors: [Floor], height: F64) -> Text {
  index = edges_of(floors)[1..].find_where(top => height < top) else return ""
  floors[index].hint
}

// A new climb up these floors, from the first to the last.
pub fn stack(floors: [Floor], jar: Jar? = none) -> Climb {
  edges = edges_of(floors)
  var fireflies = List<Firefly>()
  for i, floor in floors {
    for firefly in floor.fireflies {
      fireflies.push(Firefly { ..firefly, home: Vector(0.0, edges[i]) + firefly.home })
    }
  }

  Climb(tower_of(floors), fireflies, floor_tops: edges[1..], jar: jar)
}

pub fn tower_of(floors: [Floor]) -> Tower {
  edges = edges_of(floors)
  var fans = List<Fan>(), baffles = List<Segment>()
  for i, floor in floors {
    base = Vector(0.0, edges[i])
    for fan in floor.fans { fans.push(Fan { ..fan, height: base.y + fan.height }) }
    for glass in floor.baffles {
      baffles.push(Segment { from: base + glass.from, to: base + glass.to })
    }
  }

  (left, right) = (electrode(floors, edges, :left), electrode(floors, edges, :right))
  Tower { left, right, fans, baffles }
}

fn electrode(floors: [Floor], edges: [F64], side: Side) -> Electrode {
  gap_x = side.sign * gap_width / 2.0
  var points: List<Vector> = [Vector(gap_x, 0.0)], branches = List<Branch>()
  for i, floor in floors {
    (base, top) = (edges[i], edges[i + 1])
    var knots: List<Vector> = [Vector(gap_x, base)]
    for bend in floor.bends {
      knots.push(Vector(if side == :left { bend.left } else { bend.right }, base + bend.height))
    }

    knots.push(Vector(gap_x, top))
    for point in curve_through(knots)[1..] {
      // The wandering dies away toward the gaps, so that they stay the narrowest places.
      freedom = (pi * (point.y - base) / floor.height).sin().powi(2)
      points.push(Vector(point.x + wander(point.y, side) * freedom, point.y))
    }

    trunk = Wire { points: copy points }
    for fork in floor.forks {
      if fork.side == side { branches.push(fork.branch(trunk, base)) }
    }
  }

  Electrode { trunk: Wire { points }, branches }
}

// The wires were bent by hand, so no two stretches are quite alike.
fn wander(height: F64, side: Side) -> F64 {
  7.0 * (height / 47.0 + side.sign).sin() + 3.0 * (height / 19.0 + 2.0 * side.sign).sin()
}

fn Fork.branch(self, trunk: Wire, base: F64) -> Branch {
  var knots: List<Vector> = [trunk.at(base + @from)]
  for point in @through { knots.push(Vector(point.x, base + point.y)) }
  if @to is some(to) { knots.push(trunk.at(base + to)) }
  Branch {
    wire: Wire { points: curve_through(knots) },
    toward: if knots[1].x < trunk.at(knots[1].y).x { :left } else { :right },
    rejoins: @to is not none,
  }
}

// A smooth line that's upright at each knot.
fn curve_through(knots: [Vector]) -> List<Vector> {
  var points: List<Vector> = [knots[0]]
  for i in 1..knots.size {
    (from, to) = (knots[i - 1], knots[i])
    steps = ((to.y - from.y) / wire_step).round().to_int_clamped(1)
    for step in 1..steps {
      share = F64(step) / F64(steps)
      eased = share * share * (3.0 - 2.0 * share)
      points.push(Vector(from.toward(to, eased).x, from.toward(to, share).y))
    }

    points.push(to)
  }

  points
}
