const pane = [Segment { from: Vector(-50.0, 100.0), to: Vector(50.0, 100.0) }]

test "a draft is strongest in front of its fan, and dies away above and below" {
  fan = Fan { height: 500.0, toward: :left }
  expect fan.draft_at(500.0) == -1.0
  expect fan.draft_at(each(435.0, 565.0)) == -0.75
  expect fan.draft_at(each(0.0, 370.0, 631.0)) == 0.0
}

test "glass pushes a point out on the side that it came in by" {
  expect outside_glass(Vector(0.0, 95.0), pane) == Vector(0.0, 89.0)
  expect outside_glass(Vector(55.0, 100.0), pane) == Vector(61.0, 100.0)
  expect outside_glass(Vector(0.0, 80.0), pane) == Vector(0.0, 80.0)
}

test "a line is clear if it goes past the glass and not through it" {
  expect not is_clear(Segment { from: Vector(0.0, 0.0), to: Vector(0.0, 200.0) }, pane)
  expect is_clear(Segment { from: Vector(61.0, 0.0), to: Vector(61.0, 200.0) }, pane)
}
