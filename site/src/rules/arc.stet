// The shape of an arc.
import ./path
import ./tower { Tower }
import ./vector { Side, Vector }
import ./wire { Foot }

// A moving arc is this many beads, evenly spaced between its feet.
pub const bead_count = 47

// An arc's ends are places on wires and not points in the air, so they can't come loose.
pub data Arc { left: Foot, right: Foot, beads: List<Vector> } where beads.size == bead_count

// A new arc, straight across from one trunk to the other.
pub fn struck_at(tower: Tower, height: F64) -> Arc {
  ends = [tower.left.trunk.at(height), tower.right.trunk.at(height)]
  Arc { left: Foot { height }, right: Foot { height }, beads: path.spread(ends, bead_count) }
}

pub fn Arc.stands_in(self, tower: Tower) -> Bool {
  tower.left.holds(@left) and tower.right.holds(@right)
}

pub fn Arc.foot(self, side: Side) -> Foot {
  if side == :left { @left } else { @right }
}

// The height that both feet have reached.
pub fn Arc.height(self) -> F64 { min(@left.height, @right.height) }

// The whole arc, from its left foot to its right one.
pub fn Arc.points(self, tower: Tower) -> List<Vector> {
  require @stands_in(tower)
  claim result.size == @beads.size + 2
  claim identical(result[0], tower.left.place_of(@left))
  claim identical(result[result.size - 1], tower.right.place_of(@right))
  claim result[0].y == @left.height and result[result.size - 1].y == @right.height

  var points: List<Vector> = [tower.left.place_of(@left)]
  points.extend(@beads)
  points.push(tower.right.place_of(@right))
  points
}
