// Three sides of a square, open at the bottom.
const arch = [Vector(0.0, 0.0), Vector(0.0, 10.0), Vector(10.0, 10.0), Vector(10.0, 0.0)]

expect length(arch) == 30.0

test "points are spread evenly round corners" {
  expect spread(arch, 3) == [Vector(0.0, 7.5), Vector(5.0, 10.0), Vector(10.0, 7.5)]
}

test "a line with no length spreads to one place" {
  spot = Vector(3.0, 4.0)
  expect spread([spot, spot], 2) == [spot, spot]
}

test "an arch winds round what's under it, and not round what's outside it" {
  expect turns_around(arch, Vector(5.0, 5.0)).is_near(0.75, 1e-9)
  expect turns_around(arch, Vector(5.0, -5.0)).is_near(0.25, 1e-9)
  expect turns_around(arch, Vector(5.0, 11.0)) < 0.15
}

test "the gap between segments is 0 only if they meet" {
  floor = Segment { from: Vector(0.0, 0.0), to: Vector(10.0, 0.0) }
  expect floor.gap_to(Segment { from: Vector(5.0, -1.0), to: Vector(5.0, 9.0) }) == 0.0
  expect floor.gap_to(Segment { from: Vector(5.0, 2.0), to: Vector(5.0, 9.0) }) == 2.0
  expect floor.gap_to(Segment { from: Vector(13.0, -9.0), to: Vector(13.0, 9.0) }) == 3.0
}
