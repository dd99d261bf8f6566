// The inside of the tower, which the arc lights as it goes by.
import browser
import math { pi, tau }
import ../rules/tower { half_width }
import ../rules/vector { Side, Vector }
import ./camera { Camera }
import ./ink { Pen, block, circle, direction, disc, fill, light, line, noise, stroke }

// The floor is this far below the lowest gap, to leave room for the coil.
pub const ground = -160.0

const course_height = 40.0
const stone_width = 90.0
const wall_thickness = 36.0
const clutter_spacing = 230.0

// The rows of this height that show, from the ground up to the roof.
fn rows_seen(camera: Camera, roof: F64, height: F64) -> (Int, Int) {
  first = (max(camera.bottom(), ground) / height).floor()
  last = min((camera.top() / height).ceil(), (roof / height).floor())
  (first.to_int_clamped(), last.to_int_clamped())
}

pub fn roof_under(top: F64) -> F64 { (top / course_height).floor() * course_height - 80.0 }

pub fn draw_masonry(pen: Pen, camera: Camera, roof: F64, lamp: Vector, tick: Int) {
  (first, last) = rows_seen(camera, roof, course_height)
  block(pen, Vector(0.0, ground), 2.0 * half_width, roof - ground, "#15121f")
  for row in first..last { draw_course(pen, row) }
  (lowest, highest) = rows_seen(camera, roof, clutter_spacing)
  for row in max(lowest, 0)..highest { draw_clutter(pen, row, tick) }

  gloom = pen.create_radial_gradient(lamp.x, lamp.y, 40, lamp.x, lamp.y, 520)
  gloom.add_color_stop(0, "#06050d30")
  gloom.add_color_stop(1, "#06050dc8")
  pen.fill_style = gloom
  pen.fill_rect(-half_width, ground, 2.0 * half_width, roof - ground)

  for row in first..last + 1 { draw_wall_stones(pen, row) }
  block(pen, Vector(0.0, ground - 900.0), 2.0 * camera.edge(), 900.0, "#0a0814")
}

fn draw_course(pen: Pen, row: Int) {
  for column in 0..=8 {
    start = stone_width * (F64(column) - 0.5 * F64(row.floor_mod(2))) - half_width
    (left, right) = (max(start, -half_width), min(start + stone_width, half_width))
    if right <= left { continue }
    base = Vector((left + right) / 2.0, F64(row) * course_height + 1.5)
    block(
      pen,
      base,
      right - left - 3.0,
      course_height - 3.0,
      stone(15.0 + 5.0 * noise(row, column)),
    )
  }
}

fn draw_wall_stones(pen: Pen, row: Int) {
  for side in Side.all {
    thickness = wall_thickness + 8.0 * F64(row.floor_mod(2))
    base = Vector(side.sign * (half_width + thickness / 2.0), F64(row) * course_height)
    block(pen, base, thickness, course_height, "#08070f")
    block(
      pen,
      base,
      thickness - 3.0,
      course_height - 3.0,
      stone(13.0 + 5.0 * noise(row, 20 + Int(side))),
    )
  }
}

fn stone(lightness: F64) -> Text { "hsl(255 18% {lightness.to_fixed(0)}%)" }

// The scientist's things, which hang on the two sides by turns.
fn draw_clutter(pen: Pen, row: Int, tick: Int) {
  side = if row % 2 == 0 { Side.left } else { Side.right }
  place = Vector(side.sign * (235.0 + 40.0 * noise(row, 30)), (F64(row) + 0.4) * clutter_spacing)
  match row % 3 {
    0 => draw_shelf(pen, place, row)
    1 => draw_window(pen, place)
    else => {
      draw_gear(pen, place, 12, F64(tick) / 120.0)
      draw_gear(pen, place + Vector(-48.0, 56.0), 8, -F64(tick) / 80.0)
    }
  }
}

fn draw_shelf(pen: Pen, place: Vector, seed: Int) {
  block(pen, place, 140.0, 7.0, "#46321f")
  for i in 0..3 {
    radius = 10.0 + 6.0 * noise(seed, i)
    belly = place + Vector(42.0 * F64(i - 1), 7.0 + radius)
    block(pen, belly, 8.0, radius + 16.0, "#47485f")
    disc(pen, belly, radius, "#47485f")
    pen.begin_path()
    pen.arc(belly.x, belly.y, radius - 2.0, pi, tau)
    fill(pen, light(180.0 + 180.0 * noise(seed, i + 3), 0.4))
  }
}

fn draw_window(pen: Pen, place: Vector) {
  pen.begin_path()
  pen.arc(place.x, place.y + 50.0, 34, 0, pi)
  pen.line_to(place.x - 34.0, place.y - 40.0)
  pen.line_to(place.x + 34.0, place.y - 40.0)
  pen.close_path()
  fill(pen, "#2c3370")
  stroke(pen, "#3d374f", 8.0)
  block(pen, place - Vector(0.0, 36.0), 3.0, 116.0, "#12101c")
  for rise in [2.0, 44.0] { block(pen, place + Vector(0.0, rise), 60.0, 3.0, "#12101c") }
}

fn draw_gear(pen: Pen, center: Vector, teeth: Int, angle: F64) {
  radius = 3.0 * F64(teeth)
  circle(pen, center, radius)
  stroke(pen, "#493b2c", 8.0)
  for tooth in 0..teeth {
    way = direction(angle + tau * F64(tooth) / F64(teeth))

    // Every other tooth runs in to the hub, as a spoke.
    root = if tooth % 2 == 0 { center } else { center + way * radius }
    line(pen, [root, center + way * (radius + 7.0)], "#493b2c", 7.0)
  }
}
