// Everything about a tower that doesn't change during a climb.
import math
import ./fixtures { Fan }
import ./path { Segment }
import ./vector { Side }
import ./wire { Electrode, Wire }

// The walls are this far from the center line.
pub const half_width = 360.0

// Where the trunks pinch to within this distance, the coil can strike an arc through cold air.
pub const narrow = 56.0

pub data Tower {
  left: Electrode,
  right: Electrode,
  fans: List<Fan> = [],
  baffles: List<Segment> = [],
} where left.trunk.spans(0.0) and right.trunk.spans(0.0)

pub fn Tower.electrode(self, side: Side) -> read Electrode {
  if side == :left { @left } else { @right }
}

pub fn Tower.top(self) -> F64 { min(@left.trunk.top(), @right.trunk.top()) }

pub fn Tower.draft_at(self, height: F64) -> F64 { math.sum_of(@fans, fan => fan.draft_at(height)) }

pub fn Tower.width_at(self, height: F64) -> F64 {
  @right.trunk.at(height).x - @left.trunk.at(height).x
}

// Whether the trunks are close at this height, and no closer just above or below it.
pub fn Tower.is_narrow_gap(self, height: F64) -> Bool {
  if not (@left.trunk.spans(height) and @right.trunk.spans(height)) { return false }
  @width_at(height) <= min(narrow, min(@width_at(height - 1.0), @width_at(height + 1.0)))
}

// The heights of the narrow gaps. The two trunks bend at the same heights, so only those are tried.
// The gap at the bottom, where the arc is first struck, always counts.
//
// These are for restarts. They're measured from the wires, so that the proof that an arc restarts
// at a narrow gap holds for any tower, and doesn't trust how it was built. That's a search of the
// whole wire, so the rest of the game uses `Climb.floor_tops`. In a tower that's stacked from the
// game's floors, these are 0 and then those, which is only tested.
pub fn Tower.gaps(self) -> List<F64> {
  claim result.size > 0 and identical(result[0], 0.0)
  claim every gap in result { @left.trunk.spans(gap) and @right.trunk.spans(gap) }

  // No wide place is listed, and no narrow one is missed.
  claim every gap in result {
    gap == 0.0 or (@is_narrow_gap(gap) and @width_at(gap) <= 56.0)
  }

  claim every bend in @left.trunk.points {
    if bend.y > 0.0 and @is_narrow_gap(bend.y) {
      any gap in result { identical(gap, bend.y) }
    }
  }

  var found: List<F64> = [0.0]
  for bend in @left.trunk.points {
    if bend.y > 0.0 and @is_narrow_gap(bend.y) { found.push(bend.y) }
  }

  found
}

// The highest narrow gap that an arc has passed, if both of its feet have reached `height`.
pub fn Tower.gap_passed(self, height: F64) -> F64 {
  require height >= 0.0
  claim @is_highest_gap_passed(result, height)
  claim @left.trunk.spans(result) and @right.trunk.spans(result)

  var highest = 0.0
  for gap in @gaps() {
    if highest < gap <= height { highest = gap }
  }

  highest
}

pub spec fn Tower.is_highest_gap_passed(self, gap: F64, height: F64) -> Bool {
  gap <= height
    and (any other in @gaps() { other == gap })
    and (every other in @gaps() {
      if other <= height { other <= gap }
    })
}
