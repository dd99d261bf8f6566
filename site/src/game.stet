// The game that's on the screen, and the clock that drives it.
import ./controls
import ./rules/exposure { Exposure }
import ./rules/fixtures { tick_seconds }
import ./rules/floor { stack }
import ./rules/levels { Level }

// A frame that takes longer than this slows the game down, so that it can't run on unseen.
const longest_frame = 0.1

pub var climb = stack(Level.cellar.floors())
pub var exposure = Exposure()

// The height that the camera is looking at, which trails the arc's.
pub var focus = 0.0

task run_clock {
  var last_frame = await Window.next_frame(), owed = 0.0
  loop {
    now = await Window.next_frame()
    owed += min((now - last_frame) / 1000.0, longest_frame)
    last_frame = now

    // Rounding to the nearest tick gives an ordinary screen exactly one for each frame.
    while owed >= tick_seconds / 2.0 {
      tick()
      owed -= tick_seconds
    }
  }
}

fn tick() {
  if @climb.is_finished() { return }
  events = @climb.tick(controls.blowing)
  @exposure.record(@climb, events)
  @focus += (@climb.spark.arc.height() - @focus) * 0.08
}
