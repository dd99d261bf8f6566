// Fans, glass and fireflies.
import browser
import math { tau }
import ../rules/firefly { Firefly }
import ../rules/fixtures { Fan, draft_radius, glass_radius }
import ../rules/path { Segment }
import ../rules/tower { half_width }
import ../rules/vector { Side, Vector }
import ./ink { Pen, circle, direction, disc, fill, glow, light, line, noise, outline, stroke }

pub const firefly_hue = 46.0

pub fn draw_fan(pen: Pen, fan: Fan, tick: Int) {
  draw_draft(pen, fan.height, fan.toward.sign, tick)
  hub = Vector(-fan.toward.sign * (half_width - 42.0), fan.height)
  line(pen, [hub, hub - Vector(fan.toward.sign * 44.0, 0.0)], "#4d3d26", 26.0)

  // The fan is seen nearly edge on.
  pen.save()
  pen.translate(hub.x, hub.y)
  pen.scale(0.45, 1)
  disc(pen, Vector {}, 68.0, "#0c0a14")
  for blade in 0..5 {
    angle = F64(tick) * 0.21 + tau * F64(blade) / 5.0
    middle = direction(angle) * 34.0
    pen.begin_path()
    pen.ellipse(middle.x, middle.y, 28, 14, angle + 0.35, 0, tau)
    fill(pen, "#b78d48")
  }

  circle(pen, Vector {}, 68.0)
  stroke(pen, "#8a6a38", 8.0)
  disc(pen, Vector {}, 13.0, "#f0d49a")
  pen.restore()
}

// These show which way a fan blows when its draft is still.
pub fn draw_fan_arrows(pen: Pen, fan: Fan) {
  way = Vector(fan.toward.sign, 0.0)
  for (rise, length) in [(-42.0, 70.0), (0.0, 100.0), (42.0, 70.0)] {
    tail = Vector(0.0, fan.height + rise) - way * (half_width - 92.0)
    tip = tail + way * length
    back = tip - way * 16.0
    arrow = [tail, tip, back + Vector(0.0, 11.0), tip, back - Vector(0.0, 11.0)]
    line(pen, arrow, light(210.0, 0.6, lightness: 88), 4.0)
  }
}

// Wisps of air that cross the tower near a height. `wind` runs from -1 to 1.
pub fn draw_draft(pen: Pen, height: F64, wind: F64, tick: Int) {
  if wind == 0.0 { return }
  for wisp in 0..22 {
    along = (noise(wisp, 1) + F64(tick) * (0.012 + 0.008 * noise(wisp, 2))).floor_mod(1.0)
    level = height + draft_radius * 1.6 * (noise(wisp, 3) - 0.5)
    points = List.filled_by(5, i => {
      x = (half_width - 40.0) * (2.0 * along - 1.0) + 18.0 * F64(i - 2)
      Vector(wind.sign() * x, level + 6.0 * (x / 45.0 + F64(wisp)).sin())
    })

    line(pen, points, light(210.0, wind.abs() * along * (1.0 - along), lightness: 88), 1.6)
  }
}

pub fn draw_baffle(pen: Pen, baffle: Segment) {
  outline(pen, [baffle.from, baffle.to])
  stroke(pen, "#b6f0ffb0", 2.0 * glass_radius - 2.0)
  stroke(pen, "#16384bc0", 2.0 * glass_radius - 5.0)
  lift = Vector(-2.5, 3.5)
  for (from, to) in [(0.02, 0.45), (0.53, 0.6)] {
    shine = [baffle.from.toward(baffle.to, from) + lift, baffle.from.toward(baffle.to, to) + lift]
    line(pen, shine, "#ffffffb0", 2.0)
  }
}

// `tick` gives its place, and `scenery_tick` its wings and pulse.
pub fn draw_firefly(pen: Pen, firefly: Firefly, tick: Int, scenery_tick: Int) {
  place = firefly.place(tick)
  size = if firefly.kind == :queen { 1.9 } else { 1.1 }
  pulse = (F64(scenery_tick) * 0.08 + firefly.home.y).sin()
  glow(pen, place, 34.0 * size, firefly_hue, 0.55 + 0.15 * pulse)
  pen.save()
  pen.translate(place.x, place.y)
  pen.scale(size, size)
  draw_insect(pen, flap: (F64(scenery_tick) * 0.9 + firefly.home.x).sin())
  if firefly.kind == :queen { line(pen, crown, "#ffd75e", 1.0) }

  // A ring closes round the firefly as the loop's hold on it tightens.
  if firefly.held_ticks > 0 {
    held = F64(firefly.held_ticks) / F64(firefly.kind.ticks_to_catch)
    pen.begin_path()
    pen.arc(0, 2, 17, tau / 4.0 - tau * held, tau / 4.0)
    stroke(pen, "#fff6cf", 2.2)
  }

  pen.restore()
}

const crown = [
  Vector(-3, 11), Vector(-4, 15), Vector(-1.5, 13), Vector(0, 16), Vector(1.5, 13), Vector(4, 15),
  Vector(3, 11), Vector(-3, 11),
]

fn draw_insect(pen: Pen, flap: F64 = 0.0) {
  for side in Side.all {
    pen.begin_path()
    pen.ellipse(side.sign * 6.5, 5.0 + flap * 1.5, 6.5, 2.6, side.sign * flap * 0.45, 0, tau)
    fill(pen, "#fff4d680")
  }

  pen.begin_path()
  pen.ellipse(0, -1, 3.8, 5.2, 0, 0, tau)
  fill(pen, "#fff3ae")
  line(pen, [Vector(0, 4.5), Vector(0, 7.5)], "#8a5420", 4.5)
}
