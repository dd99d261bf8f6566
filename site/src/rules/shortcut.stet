// A shortcut is a straight line that the current could take in place of part of the arc.
import ./air { Air }
import ./arc { Arc, bead_count }
import ./fixtures { is_clear }
import ./path { Segment }
import ./tower { Tower }
import ./vector { Vector }
import ./wire { Foot, Wire }

// A position among an arc's points, which are its beads and its two feet.
pub type PointIndex = Int where 0 <= it <= bead_count + 1

// An end moves with one of the arc's points. It's either that point, or a new place for a foot on
// the trunk that's level with it.
pub type End = point(PointIndex) | trunk_beside(PointIndex)

// `from` is the end toward the left foot.
pub data Shortcut { from: End, to: End }

// A shortcut isn't offered until it saves this much, or the arc would never stop twitching.
const least_saving = 60.0

// Where the shortcut lies, given the arc's points.
pub fn Shortcut.line(self, points: [Vector], tower: Tower) -> Segment {
  require points.size == bead_count + 2

  Segment { from: @from.place(points, tower.left.trunk), to: @to.place(points, tower.right.trunk) }
}

fn End.place(self, points: [Vector], trunk: Wire) -> Vector {
  require points.size == bead_count + 2

  match self {
    :point(index) => points[index]
    :trunk_beside(index) => trunk.at(points[index].y)
  }
}

// The first and last points of the stretch of arc that the shortcut would replace.
pub fn Shortcut.cut_off(self) -> (PointIndex, PointIndex) {
  first = if @from is :point(index) { index } else { 0 }
  last = if @to is :point(index) { index } else { bead_count + 1 }
  (first, last)
}

// The arc as it would be after taking the shortcut, or none if that's no better or is blocked.
// Every jump goes through here, so the search below is free to suggest anything.
pub fn Shortcut.improve(self, arc: Arc, tower: Tower, air: Air) -> Arc? {
  require arc.stands_in(tower)
  claim (result is not none)
    == (@reroute(arc, tower).stands_in(tower)
      and is_clear(@line(arc.points(tower), tower), tower.baffles)
      and air.resistance(@reroute(arc, tower).points(tower)) < air.resistance(arc.points(tower)))
  claim if result is some(better) { identical(better, @reroute(arc, tower)) }
  claim if result is some(better) {
    better.stands_in(tower)
      and air.resistance(better.points(tower)) < air.resistance(arc.points(tower))
  }

  points = arc.points(tower)
  rerouted = @reroute(arc, tower)
  if not (rerouted.stands_in(tower) and is_clear(@line(points, tower), tower.baffles)) {
    return none
  }

  if air.resistance(rerouted.points(tower)) < air.resistance(points) { rerouted } else { none }
}

// The arc with the shortcut in place of the part that it bypasses.
pub fn Shortcut.reroute(self, arc: Arc, tower: Tower) -> Arc {
  require arc.stands_in(tower)

  points = arc.points(tower)
  line = @line(points, tower)
  var kept = List<Vector>()
  if @from is :point(index) { kept.extend(points[..index]) }
  kept.extend([line.from, line.to])
  if @to is :point(index) { kept.extend(points[index + 1..]) }
  Arc {
    left: if @from is :point(_) { arc.left } else { Foot { height: line.from.y } },
    right: if @to is :point(_) { arc.right } else { Foot { height: line.to.y } },
    beads: path.spread(kept, bead_count),
  }
}

// The shortcut that would save the most resistance, if any is worth taking.
pub fn best_shortcut(arc: Arc, tower: Tower, air: Air) -> Shortcut? {
  require arc.stands_in(tower)

  points = arc.points(tower)
  totals = running_resistance(points, air)
  var best: Shortcut? = none, most_saved = least_saving
  for shortcut in candidates(
    points.size,
    tower.left.strands(arc.left),
    tower.right.strands(arc.right),
  ) {
    (first, last) = shortcut.cut_off()
    bypassed = totals[last] - totals[first]
    line = shortcut.line(points, tower)

    // No line resists less than its length, which rules out most of them cheaply.
    if bypassed - line.from.distance_to(line.to) <= most_saved { continue }
    saved = bypassed - air.resistance_between(line.from, line.to)
    if saved > most_saved and is_clear(line, tower.baffles) {
      best = shortcut
      most_saved = saved
    }
  }

  best
}

// The resistance from the left foot to each point.
fn running_resistance(points: [Vector], air: Air) -> List<F64> {
  var totals: List<F64> = [0.0]
  for i in 1..points.size {
    totals.push(totals[i - 1] + air.resistance_between(points[i - 1], points[i]))
  }

  totals
}

// Every third point may join any later one, and a stranded foot may be given up for its trunk.
fn candidates(point_count: Int, is_left_stranded: Bool, is_right_stranded: Bool) -> List<Shortcut> {
  var found = List<Shortcut>()
  for i in 0..point_count by 3 {
    for j in i + 6..point_count by 3 { found.push(Shortcut { from: :point(i), to: :point(j) }) }
    if is_left_stranded {
      found.push(Shortcut { from: :trunk_beside(i), to: :point(i) })
    }

    if is_right_stranded {
      found.push(Shortcut { from: :point(i), to: :trunk_beside(i) })
    }
  }

  found
}
