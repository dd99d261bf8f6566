fn level(height: F64) -> List<Vector> { [Vector(-60.0, height), Vector(60.0, height)] }

test "cold air resists sixteen times as much as the arc's channel" {
  var air = Air()
  expect air.resistance(level(100.0)) == 1920.0
  air.burn(level(100.0))
  expect air.resistance(level(100.0)) == 120.0
  expect air.resistance(level(each(70.0, 130.0))) == 1920.0
}

test "a trail cools evenly, until it's as cold as any other air" {
  (ticks, resistance) = each((75, 1020.0), (150, 1920.0), (400, 1920.0))
  var air = Air()
  air.burn(level(100.0))
  for _ in 0..ticks { air.burn(level(300.0)) }
  expect air.resistance(level(100.0)) == resistance
}

test "a path that's partly warm adds up its parts" {
  var air = Air()
  air.burn(level(100.0))
  expect air.resistance([Vector(0.0, 100.0), Vector(120.0, 100.0)]) == 60.0 + 60.0 * 16.0
}
