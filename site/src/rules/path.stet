// Geometry for a line that runs through a list of points.
import math { tau }
import ./vector { Vector }

pub type Line = List<Vector> where it.size >= 2

pub fn length(points: [Vector]) -> F64 {
  var total = 0.0
  for i in 1..points.size { total += points[i - 1].distance_to(points[i]) }
  total
}

// `count` points that are evenly spaced along the line, leaving out its two ends.
pub fn spread(points: [Vector], count: Size) -> List<Vector> {
  require points.size >= 2
  claim result.size == count

  spacing = length(points) / F64(count + 1)
  var found = List<Vector>(), next = 1, behind = 0.0
  for i in 0..count {
    goal = spacing * F64(i + 1)
    var stretch = points[next - 1].distance_to(points[next])
    while behind + stretch < goal and next < points.size - 1 {
      behind += stretch
      next += 1
      stretch = points[next - 1].distance_to(points[next])
    }

    share = if stretch > 0.0 { (goal - behind) / stretch } else { 0.0 }
    found.push(points[next - 1].toward(points[next], share))
  }

  found
}

// How far the line winds round `center`, where 1 is a full circle. A straight line never gets past
// a half.
pub fn turns_around(points: [Vector], center: Vector) -> F64 {
  var angle = 0.0
  for i in 1..points.size {
    (from, to) = (points[i - 1] - center, points[i] - center)
    angle += from.cross(to).atan2(from.dot(to))
  }

  angle.abs() / tau
}

pub data Segment { from: Vector, to: Vector }

pub fn Segment.nearest_to(self, point: Vector) -> Vector {
  along = @to - @from
  if along.dot(along) == 0.0 { return @from }
  @from.toward(@to, ((point - @from).dot(along) / along.dot(along)).clamp(0.0, 1.0))
}

pub fn Segment.distance_to(self, point: Vector) -> F64 { @nearest_to(point).distance_to(point) }

// The least distance between two segments, which is 0 if they cross.
pub fn Segment.gap_to(self, other: Segment) -> F64 {
  if @separates(other) and other.separates(self) { return 0.0 }
  min(
    min(@distance_to(other.from), @distance_to(other.to)),
    min(other.distance_to(@from), other.distance_to(@to)),
  )
}

// Whether the ends of `other` are on opposite sides of the line through this segment.
fn Segment.separates(self, other: Segment) -> Bool {
  along = @to - @from
  along.cross(other.from - @from) * along.cross(other.to - @from) < 0.0
}
