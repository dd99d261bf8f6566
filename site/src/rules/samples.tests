// Small towers for the rules' tests.
import ./tower { Tower }
import ./vector { Vector }
import ./wire { Electrode, Wire }

// Two trunks that mirror each other, given as pairs of a height and the width there.
pub fn ladder(widths: [(F64, F64)]) -> Tower {
  Tower { left: trunk(widths, -0.5), right: trunk(widths, 0.5) }
}

fn trunk(widths: [(F64, F64)], share: F64) -> Electrode {
  Electrode { trunk: Wire { points: widths.map(((y, width)) => Vector(width * share, y)) } }
}

// It has narrow gaps at 0, 300 and 600. Then it's too wide for any arc, and has a last gap at 1500.
pub fn hourglasses() -> Tower {
  ladder([
    (0.0, 40.0), (150.0, 120.0), (300.0, 40.0), (450.0, 120.0), (600.0, 40.0),
    (1000.0, 700.0), (1500.0, 40.0), (1600.0, 100.0),
  ])
}
