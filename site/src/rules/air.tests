fn level(height: F64) -> List<Vector> { [Vector(-60.0, height), Vector(60.0, height)] }

test "cold air resists sixteen times as much as the arc's channel" {
  var air = Air()
  expect air.resistance(level(100.0)) == 1920.0
  air.burn(level(100.0))
  expect air.resistance(level(100.0)) == 120.0
  expect air.resistance(level(each(70.0, 130.0))) == 1920.0
}

test "a trail cools evenly, until it's as cold as any other air" {
  (ticks, resistance) = each((75, 1020.0), (150, 1920.0), (400, 1920.0))
  var air = Air()
  air.burn(level(100.0))
  for _ in 0..ticks { air.burn(level(300.0)) }
  expect air.resistance(level(100.0)) == resistance
}

test "a path that's partly warm adds up its parts" {
  var air = Air()
  air.burn(level(100.0))
  expect air.resistance([Vector(0.0, 100.0), Vector(120.0, 100.0)]) == 60.0 + 60.0 * 16.0
}

// A place in a patch about eight cells wide, so that lines often meet.
data Spot { across: u8, up: u8 }

fn Spot.place(self) -> Vector {
  Vector(0.37 * F64(@across) - 40.005, 0.41 * F64(@up) + 100.003)
}

// The resistance of a line, by feeling the air in a great many places along it.
fn felt_resistance(air: Air, from: Vector, to: Vector) -> F64 {
  var total = 0.0
  for step in 0..10_000 {
    total += 16.0 - 15.0 * air.warmth_of(cell_of(from.toward(to, (F64(step) + 0.5) / 10_000.0)))
  }

  from.distance_to(to) * total / 10_000.0
}

test "a line at any slant meets all the air on its way, and warms all of it" (
  lines: List<(Spot, Spot)>,
) {
  var air = Air()
  for (start, end) in lines {
    (from, to) = (start.place(), end.place())

    // The model's steps can miss 0.1 at the edge of a cell, and a line crosses under 20 of those.
    expect air.resistance([from, to]).is_near(felt_resistance(air, from, to), 2.0)
    air.burn([from, to])
    expect felt_resistance(air, from, to).is_near(from.distance_to(to), 2.0)
  }
}
