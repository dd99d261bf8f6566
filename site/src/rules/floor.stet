// A tower is a stack of floors. Each floor runs from one narrow gap up to the next, and its heights
// are measured from its own bottom.
import math { pi }
import ./climb { Climb }
import ./firefly { Firefly }
import ./fixtures { Fan }
import ./jar { Jar }
import ./path { Segment }
import ./tower { Tower }
import ./vector { Side, Vector }
import ./wire { Branch, Electrode, Wire }

// Where the two trunks are at a height.
pub data Bend { height: F64, left: F64, right: F64 }

// A branch of the trunk on `side`. It leaves at the height `from` and passes `through` some points.
// It then rejoins the trunk at the height `to`, if it has one.
pub data Fork { side: Side, from: F64, through: List<Vector>, to: F64? = none }

pub data Floor {
  height: F64,
  bends: List<Bend>,
  forks: List<Fork> = [],
  fans: List<Fan> = [],
  baffles: List<Segment> = [],
  fireflies: List<Firefly> = [],
  hint: Text = "",
}

const gap_width = 40.0
const wire_step = 10.0

pub fn Floor.hinted(self, hint: Str) -> Floor { Floor { ..self, hint } }

pub fn Floor.mirrored(self) -> Floor {
  Floor {
    ..self,
    bends: @bends.map(bend => Bend { ..bend, left: -bend.right, right: -bend.left }),
    forks: @forks.map(fork => Fork {
      ..fork,
      side: fork.side.opposite(),
      through: fork.through.map(flip),
    }),
    fans: @fans.map(fan => Fan { ..fan, toward: fan.toward.opposite() }),
    baffles: @baffles.map(glass => Segment { from: flip(glass.from), to: flip(glass.to) }),
    fireflies: @fireflies.map(firefly => Firefly { ..firefly, home: flip(firefly.home) }),
  }
}

fn flip(point: Vector) -> Vector { Vector(-point.x, point.y) }

// The hint of the floor that a height is in.
pub fn hint_at(floors: [Floor], height: F64) -> Text {
  var top = 0.0
  for floor in floors {
    top += floor.height
    if height < top { return floor.hint }
  }

  ""
}

// The height of the gap at the top of each floor.
fn tops_of(floors: [Floor]) -> List<F64> {
  var tops = List<F64>(), top = 0.0
  for floor in floors {
    top += floor.height
    tops.push(top)
  }

  tops
}

// A new climb up these floors, from the first to the last.
pub fn stack(floors: [Floor], jar: Jar? = none) -> Climb {
  var fans = List<Fan>(), baffles = List<Segment>(), fireflies = List<Firefly>(), base = Vector {}
  for floor in floors {
    for fan in floor.fans { fans.push(Fan { ..fan, height: base.y + fan.height }) }
    for glass in floor.baffles {
      baffles.push(Segment { from: base + glass.from, to: base + glass.to })
    }

    for firefly in floor.fireflies {
      fireflies.push(Firefly { ..firefly, home: base + firefly.home })
    }

    base.y += floor.height
  }

  (left, right) = (electrode(floors, :left), electrode(floors, :right))
  Climb(Tower { left, right, fans, baffles }, fireflies, floor_tops: tops_of(floors), jar: jar)
}

fn electrode(floors: [Floor], side: Side) -> Electrode {
  gap_x = side.sign * gap_width / 2.0
  var points: List<Vector> = [Vector(gap_x, 0.0)], branches = List<Branch>(), base = 0.0
  for floor in floors {
    var knots: List<Vector> = [Vector(gap_x, base)]
    for bend in floor.bends {
      knots.push(Vector(if side == :left { bend.left } else { bend.right }, base + bend.height))
    }

    knots.push(Vector(gap_x, base + floor.height))
    for point in curve_through(knots)[1..] {
      // The wandering dies away toward the gaps, so that they stay the narrowest places.
      freedom = (pi * (point.y - base) / floor.height).sin().powi(2)
      points.push(Vector(point.x + wander(point.y, side) * freedom, point.y))
    }

    trunk = Wire { points: copy points }
    for fork in floor.forks {
      if fork.side == side { branches.push(fork.branch(trunk, base)) }
    }

    base += floor.height
  }

  Electrode { trunk: Wire { points }, branches }
}

// The wires were bent by hand, so no two stretches are quite alike.
fn wander(height: F64, side: Side) -> F64 {
  7.0 * (height / 47.0 + side.sign).sin() + 3.0 * (height / 19.0 + 2.0 * side.sign).sin()
}

fn Fork.branch(self, trunk: Wire, base: F64) -> Branch {
  var knots: List<Vector> = [trunk.at(base + @from)]
  for point in @through { knots.push(Vector(point.x, base + point.y)) }
  if @to is some(to) { knots.push(trunk.at(base + to)) }
  Branch {
    wire: Wire { points: curve_through(knots) },
    toward: if knots[1].x < trunk.at(knots[1].y).x { :left } else { :right },
    rejoins: @to is not none,
  }
}

// A smooth line that's upright at each knot.
fn curve_through(knots: [Vector]) -> List<Vector> {
  var points: List<Vector> = [knots[0]]
  for i in 1..knots.size {
    (from, to) = (knots[i - 1], knots[i])
    steps = ((to.y - from.y) / wire_step).round().to_int_clamped(1)
    for step in 1..steps {
      share = F64(step) / F64(steps)
      eased = share * share * (3.0 - 2.0 * share)
      points.push(Vector(from.toward(to, eased).x, from.toward(to, share).y))
    }

    points.push(to)
  }

  points
}
