// The long exposure. Its light is added to the picture, so it builds up where the arc lingered.
import browser
import math { tau }
import ../rules/air { cooling_ticks }
import ../rules/climb { Catch }
import ../rules/exposure { Exposure, Trace, trace_ticks }
import ../rules/path
import ../rules/spark { reach }
import ./camera { Camera }
import ./fixtures { firefly_hue }
import ./ink { Pen, direction, fill, glow, light, line, outline, stroke }
import ./plasma { crackled, glimmer_hue, strain_hue }

// The color of the plate and the photograph, where no light has fallen.
pub const unexposed_color = "#07060f"

// The coil's current pulses, so a real ladder's photograph has bright rungs in it.
const rung_ticks = 3 * trace_ticks

pub fn draw_trace(pen: Pen, trace: Trace, strength: F64) {
  strain = path.length(trace.points) / reach
  hue = if trace.cause == :jump { glimmer_hue } else { strain_hue(strain) }
  line(pen, trace.points, light(hue, 0.11 * strength, lightness: 55), 11.0)
  if trace.cause != :burn {
    outline(pen, crackled(trace.points, trace.tick, 5.0))
    stroke(pen, light(hue, 0.3 * strength), 7.0)
    stroke(pen, light(hue, strength, lightness: 80), 2.0)
  } else if trace.tick % rung_ticks == 0 {
    rung = crackled(trace.points, trace.tick, 0.6 + 2.2 * strain)
    line(pen, rung, light(hue, 0.7 * strength, lightness: 72), 1.7)
  }
}

// The air that's still warm behind the arc.
pub fn draw_warm_trail(pen: Pen, exposure: Exposure, tick: Int) {
  for trace in reverse exposure.traces {
    warmth = 1.0 - F64(tick - trace.tick) / F64(cooling_ticks)
    if warmth <= 0.0 { return }
    draw_trace(pen, trace, 0.5 * warmth)
  }
}

pub fn draw_exposure(pen: Pen, camera: Camera, exposure: Exposure) {
  for trace in exposure.ghosts {
    if camera.sees(trace.height(), margin: reach) { draw_trace(pen, trace, 0.2) }
  }

  for trace in exposure.traces {
    if camera.sees(trace.height(), margin: reach) { draw_trace(pen, trace, 1.0) }
  }

  for prize in exposure.catches { draw_star(pen, prize) }
}

// A caught firefly leaves a star.
pub fn draw_star(pen: Pen, prize: Catch) {
  size = if prize.kind == :queen { 56.0 } else { 32.0 }
  glow(pen, prize.place, 1.5 * size, firefly_hue, 0.9)
  outline(pen, List.filled_by(8, i => {
    prize.place + direction(tau * F64(i) / 8.0) * (if i % 2 == 0 { size } else { size / 7.0 })
  }))

  fill(pen, "#fff3c4")
}
