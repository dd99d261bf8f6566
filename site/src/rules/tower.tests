import ./samples { hourglasses, ladder }

expect hourglasses().gaps() == [0.0, 300.0, 600.0, 1500.0]

test "a pinch that's too wide to strike across isn't a narrow gap" {
  expect ladder([(0.0, 40.0), (100.0, 90.0), (200.0, 57.0), (300.0, 90.0)]).gaps() == [0.0]
  expect ladder([(0.0, 40.0), (100.0, 90.0), (200.0, 56.0), (300.0, 90.0)]).gaps() == [0.0, 200.0]
}

test "a gap is passed on reaching it, and not before" {
  expect hourglasses().gap_passed(0.0) == 0.0
  expect hourglasses().gap_passed(599.9) == 300.0
  expect hourglasses().gap_passed(600.0) == 600.0
  expect hourglasses().gap_passed(1499.0) == 600.0
}
