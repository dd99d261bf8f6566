// The night outside the tower. The further off a thing is, the slower it sinks as the arc climbs.
import browser
import ../rules/vector { Vector }
import ./camera { Camera }
import ./ink { Pen, block, disc, fill, glow, light, noise, outline }

pub fn draw_night(pen: Pen, camera: Camera) {
  (edge, bottom, height) = (camera.edge(), camera.bottom(), camera.top() - camera.bottom())
  sky = pen.create_linear_gradient(0, bottom, 0, camera.top())
  sky.add_color_stop(0, "#272250")
  sky.add_color_stop(1, "#080818")
  pen.fill_style = sky
  pen.fill_rect(-edge, bottom, 2.0 * edge, height)
  for star in 0..140 {
    up = (noise(star, 5) - camera.focus / 30000.0).floor_mod(1.0)
    place = Vector(edge * (2.0 * noise(star, 4) - 1.0), bottom + height * up)
    block(pen, place, 1.6, 1.6, light(225.0, up * noise(star, 6), lightness: 92))
  }

  draw_moon(pen, Vector(-0.5 * (edge + 430.0), bottom + 0.4 * height - camera.focus * 0.02))
  draw_ridge(pen, camera, 0.03, 190.0, "#191634")
  draw_ridge(pen, camera, 0.07, 120.0, "#0e0c20")
}

fn draw_moon(pen: Pen, center: Vector) {
  glow(pen, center, 170.0, 235.0, 0.3)
  disc(pen, center, 36.0, "#d9dcf0")
  for (x, y, radius) in [(-12.0, 10.0, 8.0), (13.0, -3.0, 5.5), (-3.0, -18.0, 4.5)] {
    disc(pen, center + Vector(x, y), radius, "#bcc0dd")
  }
}

fn draw_ridge(pen: Pen, camera: Camera, nearness: F64, height: F64, color: Str) {
  base = camera.bottom() + height - camera.focus * nearness
  count = (camera.edge() / 55.0).ceil().to_int_clamped(0, 100)
  var points: List<Vector> = [Vector(-camera.edge(), base - height)]
  for i in -count..=count {
    points.push(Vector(55.0 * F64(i), base + 60.0 * noise(i, height.to_int_clamped())))
  }

  points.push(Vector(camera.edge(), base - height))
  outline(pen, points)
  fill(pen, color)
}
