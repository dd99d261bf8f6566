const sample = Floor {
  height: 600.0,
  bends: [Bend { height: 300.0, left: -60.0, right: 140.0 }],
  forks: [Fork { side: :left, from: 100.0, through: [Vector(-200.0, 300.0)], to: 500.0 }],
  fans: [Fan { height: 250.0, toward: :right }],
  baffles: [Segment { from: Vector(200.0, 10.0), to: Vector(300.0, 20.0) }],
  fireflies: [Firefly { home: Vector(220.0, 330.0) }],
}

test "stacked floors have a narrow gap between each and the next" {
  climb = stack([sample, sample.mirrored()])
  expect climb.spark.tower.gaps() == [0.0, 600.0, 1200.0]
  expect climb.floor_tops == [600.0, 1200.0]
}

test "a mirrored floor has everything on the other side, raised by the floors below" {
  climb = stack([sample, sample.mirrored()])
  tower = climb.spark.tower
  expect climb.fireflies[1].home == Vector(-220.0, 930.0)
  expect tower.fans[1] == Fan { height: 850.0, toward: :left }
  expect tower.baffles[1] == Segment { from: Vector(-200.0, 610.0), to: Vector(-300.0, 620.0) }
  expect tower.left.trunk.at(900.0).x.is_near(-140.0, 10.0)
  expect tower.left.branches.map(branch => branch.toward) == [Side.left]
  expect tower.right.branches.map(branch => branch.toward) == [Side.right]
}

test "a branch meets its trunk at both ends" {
  left = stack([sample]).spark.tower.left
  height = each(100.0, 500.0)
  expect left.branches[0].wire.at(height).distance_to(left.trunk.at(height)) < 1e-9
}

test "a hint lasts for its own floor" {
  floors = [sample.hinted("first"), sample, sample.hinted("third")]
  expect [599.0, 600.0, 1200.0, 1800.0].map(height => hint_at(floors, height))
    == ["first", "", "third", ""]
}
