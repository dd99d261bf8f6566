// The life of the arc: it climbs, jumps, snaps and is struck again. No other file can change a
// Spark, and `tick` is the only public function that does, so its claims are the game's rules.
import ./air { Air }
import ./arc { Arc, struck_at }
import ./drift { drifted }
import ./path
import ./shortcut { Shortcut, best_shortcut }
import ./tower { Tower }
import ./vector { Vector }

// The longest arc that the coil can keep alight.
pub const reach = 680.0

// How long a shortcut glimmers before the arc takes it.
pub const warning_ticks = 45

// How long the tower stays dark after a snap.
pub const relight_ticks = 70

pub data Glimmer { shortcut: Shortcut, ticks: Int = 0 }

pub type Move = climbed | jumped | snapped | waited | struck

pub type Spark {
  pub readonly tower: Tower,
  // In the dark after a snap, this is the arc as it was when it broke.
  pub readonly arc: Arc,
  pub readonly glimmer: Glimmer? = none,
  // The greatest height that both feet have reached.
  pub readonly highest: F64 = 0.0,
  pub readonly dark_ticks: Int = 0,
  air: Air = Air(),
}
  // The arc has one foot on a left wire, and the other on a right wire.
  claim @tower.left.holds(@arc.left) and @tower.right.holds(@arc.right)
  claim @highest >= 0.0 and @highest >= @arc.height()
  claim if @dark_ticks > 0 { @glimmer is none }

pub fn Spark.new(tower: Tower) -> Spark {
  claim result.highest == 0.0 and result.glimmer is none

  Spark { tower, arc: struck_at(tower, 0.0) }
}

pub fn Spark.is_lit(self) -> Bool { @dark_ticks <= 0 }

// This is the line that's measured, and drawn.
pub fn Spark.points(self) -> List<Vector> {
  claim identical(result[0], @tower.left.place_of(@arc.left))
  claim identical(result[result.size - 1], @tower.right.place_of(@arc.right))

  @arc.points(@tower)
}

// How much of its reach the arc is using. It snaps above 1.
pub fn Spark.strain(self) -> F64 { path.length(@points()) / reach }

// What the gauge reads.
pub fn Spark.length_percent(self) -> Int {
  if @is_lit() { (100.0 * @strain()).to_int_clamped(0, 100) } else { 0 }
}

// The gauge and the arc both warn of a snap from here, which leaves time to let go.
pub fn Spark.is_straining(self) -> Bool { @length_percent() >= 80 }

// The claims spell out the times that README.md promises, so that a changed constant breaks them.
pub fn Spark.tick(edit self, breath: F64) -> Move {
  claim identical(@tower, old @tower)

  // The arc jumps only to a path that resists less, in the same air.
  claim if result == :jumped {
    (old @air).resistance(@points()) < (old @air).resistance(old @points())
  }

  // That path is the shortcut that has been glimmering, and it has glimmered for the whole warning.
  claim if result == :jumped {
    (old @glimmer) is some(glimmer)
      and glimmer.ticks >= 45
      and identical(@arc, glimmer.shortcut.reroute(old @arc, @tower))
  }

  // A shortcut that's still better when its warning is over is taken.
  claim if (old @glimmer) is some(glimmer) and glimmer.ticks >= 45 {
    (result == :jumped) == (glimmer.shortcut.improve(old @arc, @tower, old @air) is not none)
  }

  // Short of a jump or a restart, the arc only drifts, and it stays still only in the dark.
  claim if result is :climbed | :snapped { identical(@arc, drifted(old @arc, @tower, breath)) }
  claim (result is :waited | :struck) == (old @dark_ticks > 0)

  // A glimmer's age counts just the ticks in a row for which that same shortcut has shown.
  claim if @glimmer is some(glimmer) {
    glimmer.ticks == 0
      or ((old @glimmer) is some(before)
        and before.shortcut == glimmer.shortcut
        and glimmer.ticks == before.ticks + 1)
  }

  // A snap begins the darkness, which runs out a tick at a time, and ends with a new arc.
  claim if result == :snapped { @dark_ticks == 70 }
  claim if result is :climbed | :jumped { @is_lit() }
  claim if old @dark_ticks > 0 { @dark_ticks == old @dark_ticks - 1 }
  claim (result == :struck) == (old @dark_ticks == 1)
  claim if result == :waited { identical(@arc, old @arc) }

  // The new arc is struck across the highest narrow gap that has been passed.
  claim if result == :struck {
    @tower.is_highest_gap_passed(@arc.left.height, old @highest)
      and @arc.left.branch is none
      and @arc.right == @arc.left
      and identical(@arc, struck_at(@tower, @arc.left.height))
  }

  // Progress is never lost, and never counted before both feet have made it.
  claim @highest == max(old @highest, @arc.height())
  claim every gap: F64 {
    (gap <= @highest)
      == (gap <= old @highest or (gap <= @arc.left.height and gap <= @arc.right.height))
  }

  // An arc that's too long can't go on, and one that isn't never snaps.
  claim if result is :climbed | :snapped {
    (result == :snapped) == (path.length(@points()) > reach)
  }

  if not @is_lit() { return @relight() }
  if @glimmer is some(glimmer) {
    if glimmer.shortcut.improve(@arc, @tower, @air) is some(better) {
      if glimmer.ticks >= warning_ticks {
        @move_to(better)
        @glimmer = none
        return :jumped
      }

      @glimmer = Glimmer { ..glimmer, ticks: glimmer.ticks + 1 }
    } else {
      @glimmer = none
    }
  }

  @climb(breath)
}

pub spec fn Spark.after_tick(self, breath: F64) -> Spark {
  var next = copy self
  _ = next.tick(breath)
  next
}

fn Spark.climb(edit self, breath: F64) -> Move {
  require @is_lit()

  @move_to(drifted(@arc, @tower, breath))
  if path.length(@points()) > reach {
    @glimmer = none
    @dark_ticks = relight_ticks
    return :snapped
  }

  if @glimmer is none and best_shortcut(@arc, @tower, @air) is some(shortcut) {
    @glimmer = Glimmer { shortcut }
  }

  :climbed
}

fn Spark.relight(edit self) -> Move {
  require not @is_lit()

  @dark_ticks -= 1
  if @dark_ticks > 0 { return :waited }
  @air = Air()
  @move_to(struck_at(@tower, @tower.gap_passed(@highest)))
  :struck
}

fn Spark.move_to(edit self, take arc: Arc) {
  require arc.stands_in(@tower)

  @highest = max(@highest, arc.height())
  @air.burn(arc.points(@tower))
  @arc = arc
}
