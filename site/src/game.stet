// The game that's on the screen, and the clock that drives it.
import ./controls
import ./rules/ascent { Ascent }
import ./rules/fixtures { tick_seconds }
import ./rules/levels { Level }

// A frame that takes longer than this slows the game down, so that it can't run on unseen.
const longest_frame = 0.1

pub var ascent = Ascent(Level.cellar)

task run_clock {
  var last_frame = await Window.next_frame(), owed = 0.0
  loop {
    now = await Window.next_frame()
    owed += min((now - last_frame) / 1000.0, longest_frame)
    last_frame = now

    // Rounding to the nearest tick gives an ordinary screen exactly one for each frame.
    while owed >= tick_seconds / 2.0 {
      tick()
      owed -= tick_seconds
    }
  }
}

fn tick() { _ = @ascent.tick(controls.blowing) }
