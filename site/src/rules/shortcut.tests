import ./arc { struck_at }
import ./samples { ladder }
import ./wire { Branch, Electrode }

fn shaft() -> Tower { ladder([(0.0, 96.0), (1000.0, 96.0)]) }

// A square arch, 576 long, whose feet are 96 apart.
fn arch() -> Arc {
  corners = [Vector(-48.0, 102.0), Vector(-48.0, 342.0), Vector(48.0, 342.0), Vector(48.0, 102.0)]
  Arc { ..struck_at(shaft(), 102.0), beads: path.spread(corners, bead_count) }
}

// The air round the arch, where the line between its feet was left `ticks` ago.
fn air_after(ticks: Int) -> Air {
  var air = Air()
  air.burn(struck_at(shaft(), 102.0).points(shaft()))
  for _ in 0..ticks { air.burn(arch().points(shaft())) }
  air
}

const foot_to_foot = Shortcut { from: :point(0), to: :point(48) }

test "a long arc finds the shortcut through its warm trail" {
  expect best_shortcut(arch(), shaft(), air_after(10)) == foot_to_foot
  expect foot_to_foot.improve(arch(), shaft(), air_after(10)) == struck_at(shaft(), 102.0)
}

test "a shorter path is refused once its air has cooled enough to resist more" {
  // The line resists about 96 × (1 + ticks / 10), which passes the arch's 576 soon after 50 ticks.
  expect foot_to_foot.improve(arch(), shaft(), air_after(49)) is not none
  expect foot_to_foot.improve(arch(), shaft(), air_after(60)) is none
  expect best_shortcut(arch(), shaft(), air_after(60)) is none
}

test "no shortcut goes through glass" {
  pane = Segment { from: Vector(0.0, 60.0), to: Vector(0.0, 140.0) }
  glazed = Tower { ..shaft(), baffles: [pane] }
  expect best_shortcut(arch(), glazed, air_after(10)) is none
  expect foot_to_foot.improve(arch(), glazed, air_after(10)) is none
}

test "a shortcut keeps the parts of the arc that it doesn't bypass" {
  halfway_up = Shortcut { from: :point(10), to: :point(38) }
  points = halfway_up.reroute(arch(), shaft()).points(shaft())
  expect points.all(point => point.x.abs().is_near(48.0, 1e-6) or point.y.is_near(222.0, 1e-6))
  expect points[24].distance_to(Vector(0.0, 222.0)) < 1e-6
}

test "a stranded foot hops back to its own trunk" {
  wire = Wire { points: [Vector(48.0, 10.0), Vector(240.0, 102.0)] }
  spur = Branch { wire, toward: :right, rejoins: false }
  tower = Tower { ..shaft(), right: Electrode { trunk: shaft().right.trunk, branches: [spur] } }
  arc = Arc {
    left: Foot { height: 102.0 },
    right: Foot { height: 102.0, branch: 0 },
    beads: path.spread([Vector(-48.0, 102.0), Vector(240.0, 102.0)], bead_count),
  }

  var air = Air()
  air.burn(arc.points(tower))
  expect best_shortcut(arc, tower, air)?.improve(arc, tower, air)?.right == Foot { height: 102.0 }
}
