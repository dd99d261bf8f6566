// The game's clock, and how many of its ticks to play in each frame.

// The rules move in ticks, so that a climb plays the same on every screen.
pub const ticks_per_second = 60
pub const tick_seconds = 1.0 / F64(ticks_per_second)

// A frame that takes longer than this slows the game down, so that it can't run on unseen.
const longest_frame = 0.1
const most_ticks = (longest_frame / tick_seconds).round().to_int_clamped()

pub type Pace { seconds_owed: F64 = 0.0 }

pub fn Pace.new() -> Pace { Pace {} }

// Rounding to the nearest tick gives an ordinary screen exactly one for each frame.
pub fn Pace.ticks_for_frame(edit self, seconds: F64) -> Int {
  // However long frames stall, a glimmer's 45 ticks are spread over at least seven of them.
  claim 0 <= result <= 6

  @seconds_owed += min(seconds, longest_frame)
  ticks = (@seconds_owed / tick_seconds).round().to_int_clamped(0, most_ticks)
  @seconds_owed -= F64(ticks) * tick_seconds
  ticks
}
