import ./arc { struck_at }
import ./fixtures { Fan }
import ./samples { ladder }

fn shaft() -> Tower { ladder([(0.0, 120.0), (2000.0, 120.0)]) }

// The arc's points after each breath has been held for its number of ticks.
fn after(tower: Tower, breaths: [(F64, Int)]) -> List<Vector> {
  var arc = struck_at(tower, 0.0)
  for (breath, ticks) in breaths {
    for _ in 0..ticks { arc = drifted(arc, tower, breath) }
  }

  arc.points(tower)
}

test "left alone, the arc climbs as a low, even arch" {
  points = after(shaft(), [(0.0, 300)])
  expect points[0].y.is_near(5.0 * crawl_speed, 30.0)
  expect points[24].y > points[0].y + 10.0
  expect path.length(points) < 160.0
  expect lean(points) is none
}

test "a breath carries the middle past the wire on that side, while the feet stay on theirs" {
  side = each(Side.left, Side.right)
  points = after(shaft(), [(side.sign, 90)])
  expect lean(points) == side
  expect points[24].x * side.sign > 120.0
  expect points[0].x == -60.0 and points[48].x == 60.0
}

test "the arc shortens when the breath stops" {
  expect path.length(after(shaft(), [(1.0, 90)])) > 450.0
  expect path.length(after(shaft(), [(1.0, 90), (0.0, 180)])) < 200.0
}

test "a fan leans the arc, and a breath against it keeps it short" {
  windy = Tower { ..shaft(), fans: [Fan { height: 80.0, toward: :left }] }
  expect lean(after(windy, [(0.0, 90)])) == :left
  expect path.length(after(windy, [(0.0, 90)])) > 2.0 * 120.0
  expect path.length(after(windy, [(1.0, 90)])) < 160.0
}

test "glass holds the arc's middle back while its feet go on" {
  pane = path.Segment { from: Vector(-20.0, 100.0), to: Vector(20.0, 100.0) }
  points = after(Tower { ..shaft(), baffles: [pane] }, [(0.0, 300)])
  expect points[0].y > 150.0
  expect points[24].y.is_near(89.0, 0.5)
}
