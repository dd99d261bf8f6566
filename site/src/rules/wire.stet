// The wires, and how a foot of the arc crawls up them.
import ./vector { Side, Vector }

// A bent wire, from its lower end to its upper one. It never turns downward, so a height is enough
// to name a place on it.
pub data Wire { points: List<Vector> } where points.size >= 2

pub fn Wire.bottom(self) -> F64 { @points[0].y }
pub fn Wire.top(self) -> F64 { @points[@points.size - 1].y }
pub fn Wire.spans(self, height: F64) -> Bool { @bottom() <= height <= @top() }

pub fn Wire.at(self, height: F64) -> Vector {
  next = @points.partition_point(point => point.y < height).clamp(1, @points.size - 1)
  (below, above) = (@points[next - 1], @points[next])
  share = ((height - below.y) / (above.y - below.y)).clamp(0.0, 1.0)
  Vector(below.toward(above, share).x, height)
}

// A wire that forks off `toward` one side of a trunk. It either rejoins the trunk or ends in the
// air.
pub data Branch { wire: Wire, toward: Side, rejoins: Bool }

// Where one end of the arc stands. A foot that's on no branch is on the trunk.
pub data Foot { height: F64, branch: Int? = none }

// All the wire that's joined to one pole of the coil.
pub data Electrode { trunk: Wire, branches: List<Branch> = [] }
  where branches.all(branch => grows_from(branch.wire, trunk))

fn grows_from(branch: Wire, trunk: Wire) -> Bool {
  trunk.bottom() < branch.bottom() < branch.top() < trunk.top()
}

pub fn Electrode.holds(self, foot: Foot) -> Bool {
  // Every claim that a foot is on a wire rests on this, so it's stated again by the wires' points.
  claim result
    == ((foot.branch is none and is_between_ends(foot.height, @trunk.points))
      or any i, branch in @branches {
        foot.branch == i and is_between_ends(foot.height, branch.wire.points)
      })

  index = foot.branch else return @trunk.spans(foot.height)
  0 <= index < @branches.size and @branches[index].wire.spans(foot.height)
}

spec fn is_between_ends(height: F64, points: [Vector]) -> Bool {
  points.first() is some(lowest)
    and points.last() is some(highest)
    and lowest.y <= height <= highest.y
}

pub fn Electrode.place_of(self, foot: Foot) -> Vector {
  require @holds(foot)
  claim if foot.branch is none { identical(result, @trunk.at(foot.height)) }
  claim if foot.branch is some(i) { identical(result, @branches[i].wire.at(foot.height)) }

  index = foot.branch else return @trunk.at(foot.height)
  @branches[index].wire.at(foot.height)
}

// Whether the foot has run out of wire at the tip of a branch.
pub fn Electrode.strands(self, foot: Foot) -> Bool {
  require @holds(foot)

  index = foot.branch else return false
  not @branches[index].rejoins and foot.height == @branches[index].wire.top()
}

// Moves a foot up toward the height `goal`. At a fork, it takes the branch only if the arc leans
// that way.
pub fn Electrode.crawl(self, foot: Foot, goal: F64, lean: Side?) -> Foot {
  require @holds(foot)
  claim @holds(result)
  claim identical(result, foot) or foot.height <= result.height <= goal

  if not (goal > foot.height) { return foot }
  if foot.branch is some(index) {
    branch = @branches[index]
    if goal < branch.wire.top() { return Foot { height: goal, branch: index } }
    return Foot { height: branch.wire.top(), branch: if branch.rejoins { none } else { index } }
  }

  for index, branch in @branches {
    if lean == branch.toward and foot.height < branch.wire.bottom() <= goal {
      return Foot { height: branch.wire.bottom(), branch: index }
    }
  }

  Foot { height: if goal < @trunk.top() { goal } else { @trunk.top() } }
}
