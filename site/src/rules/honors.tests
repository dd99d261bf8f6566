import ./firefly { Firefly }
import ./samples { ladder }
import ./vector { Side, Vector }

// Climbs past one firefly, blowing toward it for the first few ticks.
fn honors_after_blowing(ticks: Int) -> Honors {
  var climb =
    Climb(ladder([(0.0, 170.0), (700.0, 170.0)]), [Firefly { home: Vector(130.0, 180.0) }])
  expect earned_by(climb).seals.is_empty()
  while not climb.is_finished() {
    _ = climb.tick(if climb.ticks < ticks { Side.right } else { none })
  }

  earned_by(climb)
}

expect honors_after_blowing(0) == Honors { charge: 0, seals: [:summit, :unbroken] }
expect honors_after_blowing(100) == Honors { charge: 10, seals: [:summit, :swarm, :unbroken] }
expect honors_after_blowing(150) == Honors { charge: 10, seals: [:summit, :swarm] }
