// The few kinds of mark that everything is drawn with.
import browser
import math { tau }
import ../rules/vector { Vector }

pub type Pen = CanvasRenderingContext2D

pub fn outline(pen: Pen, points: [Vector]) {
  pen.begin_path()
  for point in points { pen.line_to(point.x, point.y) }
}

// Strokes the latest outline, which can be done several times over.
pub fn stroke(pen: Pen, color: Str, width: F64) {
  pen.stroke_style = color
  pen.line_width = width
  pen.stroke()
}

pub fn fill(pen: Pen, color: Str) {
  pen.fill_style = color
  pen.fill()
}

pub fn line(pen: Pen, points: [Vector], color: Str, width: F64) {
  outline(pen, points)
  stroke(pen, color, width)
}

pub fn circle(pen: Pen, center: Vector, radius: F64) {
  pen.begin_path()
  pen.arc(center.x, center.y, radius, 0, tau)
}

pub fn disc(pen: Pen, center: Vector, radius: F64, color: Str) {
  circle(pen, center, radius)
  fill(pen, color)
}

// A rectangle, placed by the middle of its bottom edge.
pub fn block(pen: Pen, base: Vector, width: F64, height: F64, color: Str) {
  pen.fill_style = color
  pen.fill_rect(base.x - width / 2.0, base.y, width, height)
}

// The color of light.
pub fn light(hue: F64, strength: F64, lightness: Int = 62) -> Text {
  "hsl({hue.to_fixed(0)} 100% {lightness}% / {strength.to_fixed(3)})"
}

pub fn glow(pen: Pen, center: Vector, radius: F64, hue: F64, strength: F64) {
  halo = pen.create_radial_gradient(center.x, center.y, 0, center.x, center.y, radius)
  halo.add_color_stop(0, light(hue, strength))
  halo.add_color_stop(0.35, light(hue, strength * 0.35))
  halo.add_color_stop(1, light(hue, 0.0))
  pen.fill_style = halo
  pen.fill_rect(center.x - radius, center.y - radius, 2.0 * radius, 2.0 * radius)
}

pub fn direction(angle: F64) -> Vector { Vector(angle.cos(), angle.sin()) }

// A number from 0 to 1 that looks random, and is always the same for the same pair.
pub fn noise(a: Int, b: Int) -> F64 {
  ((F64(a % 9973) * 12.9898 + F64(b % 9973) * 78.233).sin() * 43758.5453).floor_mod(1.0)
}
