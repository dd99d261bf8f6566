// A straight trunk, with a branch to the left that rejoins it, and one to the right that doesn't.
fn forked() -> Electrode {
  detour = Wire { points: [Vector(0.0, 100.0), Vector(-80.0, 140.0), Vector(0.0, 200.0)] }
  spur = Wire { points: [Vector(0.0, 300.0), Vector(50.0, 400.0)] }
  Electrode {
    trunk: Wire { points: [Vector(0.0, 0.0), Vector(0.0, 500.0)] },
    branches: [
      Branch { wire: detour, toward: :left, rejoins: true },
      Branch { wire: spur, toward: :right, rejoins: false },
    ],
  }
}

fn crawl_to(height: Int, lean: Side?) -> Foot {
  var foot = Foot { height: 0.0 }
  for goal in 0..=height by 10 { foot = forked().crawl(foot, F64(goal), lean) }
  foot
}

test "a foot takes a branch only when the arc leans toward it" {
  expect forked().place_of(crawl_to(120, :left)) == Vector(-40.0, 120.0)
  expect forked().place_of(crawl_to(120, :right)) == Vector(0.0, 120.0)
  expect forked().place_of(crawl_to(120, none)) == Vector(0.0, 120.0)
}

test "a foot comes back to the trunk where its branch does, and stops at the top" {
  expect crawl_to(210, :left) == Foot { height: 210.0 }
  expect crawl_to(900, :left) == Foot { height: 500.0 }
}

test "a foot is stranded at the tip of a branch that ends in the air" {
  expect not forked().strands(crawl_to(390, :right))
  expect forked().strands(crawl_to(450, :right))
  expect forked().place_of(crawl_to(450, :right)) == Vector(50.0, 400.0)
}

test "a foot never crawls down" {
  expect forked().crawl(Foot { height: 50.0 }, each(20.0, F64.nan()), none).height == 50.0
}
