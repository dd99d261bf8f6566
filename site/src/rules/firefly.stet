// A firefly is caught by keeping a loop of the arc round it. Touching it isn't enough.
import ./pace { tick_seconds }
import ./path
import ./vector { Vector }

pub table Kind | charge: Int | ticks_to_catch: Int {
  worker       | 10          | 12
  queen        | 50          | 34
}

// How much of a full turn counts as a loop. An arch that merely floats past gets to about 0.6.
const loop_turns = 0.7

// How far a firefly strays from its home.
const hover_radius = 7.0

pub data Firefly { home: Vector, kind: Kind = :worker, held_ticks: Int = 0 }

pub fn Firefly.is_caught(self) -> Bool { @held_ticks >= @kind.ticks_to_catch }

pub fn Firefly.place(self, tick: Int) -> Vector {
  phase = F64(tick) * tick_seconds + @home.x + @home.y
  @home + Vector((phase * 1.3).sin(), (phase * 1.9).cos()) * hover_radius
}

// Tightens the arc's hold on the firefly, or lets it wriggle loose. Returns true as it's caught.
pub fn Firefly.meet(edit self, arc_points: [Vector], tick: Int) -> Bool {
  claim result == (@is_caught() and not old @is_caught())
  claim if old @is_caught() { identical(self, old self) }

  if @is_caught() { return false }
  if path.turns_around(arc_points, @place(tick)) >= loop_turns {
    @held_ticks += 1
  } else if @held_ticks > 0 {
    @held_ticks -= 1
  }

  @is_caught()
}
