// The arc itself, and the glimmer of a shortcut.
import browser
import ../rules/path
import ../rules/shortcut { Shortcut }
import ../rules/spark { Spark, warning_ticks }
import ../rules/vector { Side, Vector }
import ./ink { Pen, disc, fill, glow, light, line, noise, outline, stroke }

pub const glimmer_hue = 145.0

// An arc is ice blue at rest, and goes through violet to red as it's stretched.
pub fn strain_hue(strain: F64) -> F64 { 195.0 + 180.0 * min(strain, 1.0).pow(1.6) }

// The line with a different crackle for each seed. Its ends stay where they are.
pub fn crackled(points: [Vector], seed: Int, size: F64) -> List<Vector> {
  List.filled_by(points.size, i => {
    if i == 0 or i == points.size - 1 { return points[i] }
    points[i] + across(points, i) * (size * (noise(seed, i) + noise(seed + 1, i / 3) - 1.0))
  })
}

// The direction that's square to a line, at one of its points.
fn across(points: [Vector], i: Int) -> Vector {
  (points[min(i + 1, points.size - 1)] - points[max(i - 1, 0)]).unit().turned_left()
}

pub fn draw_bolt(pen: Pen, points: [Vector], hue: F64, strength: F64) {
  outline(pen, points)
  for (width, share) in [(38.0, 0.04), (25.0, 0.07), (15.0, 0.14), (8.0, 0.35), (4.5, 0.7)] {
    stroke(pen, light(hue, share * strength), width)
  }

  stroke(pen, light(hue, strength, lightness: 95), 2.2)
}

pub fn draw_arc(pen: Pen, spark: Spark, seed: Int) {
  (points, strain) = (spark.points(), spark.strain())
  hue = strain_hue(strain)
  draw_bolt(pen, crackled(points, seed, 1.5 + 4.0 * strain), hue, 1.0)
  line(pen, crackled(points, seed + 7, 3.0 + 12.0 * strain), light(hue, 0.5, lightness: 78), 0.9)
}

// An arc that's close to snapping bristles like barbed wire.
pub fn draw_spikes(pen: Pen, spark: Spark) {
  if not spark.is_straining() { return }
  points = spark.points()
  for i in 3..points.size - 1 by 3 {
    (tip, root) = (across(points, i) * 22.0, across(points, i).turned_left() * 4.5)
    outline(pen, [points[i] + tip, points[i] + root, points[i] - tip, points[i] - root])
    fill(pen, "#fff0e6")
  }
}

pub fn draw_feet(pen: Pen, spark: Spark) {
  (points, hue) = (spark.points(), strain_hue(spark.strain()))
  for foot in [points[0], points[points.size - 1]] {
    glow(pen, foot, 30.0, hue, 0.9)
    disc(pen, foot, 4.5, "#fff")
  }
}

// A row of green sparks, which thickens into a thread as the jump comes near.
pub fn draw_glimmer(pen: Pen, spark: Spark, seed: Int) {
  glimmer = spark.glimmer else return
  ripeness = min(F64(glimmer.ticks) / F64(warning_ticks), 1.0)
  draw_cut_off(pen, spark.points(), glimmer.shortcut)
  span = glimmer.shortcut.line(spark.points(), spark.tower)
  outline(pen, [span.from, span.to])
  stroke(pen, light(glimmer_hue, 0.1 + 0.1 * ripeness, lightness: 45), 28.0)
  stroke(pen, light(glimmer_hue, 0.45 + 0.45 * ripeness, lightness: 45), 5.0 + 5.0 * ripeness)
  for i, point in crackled(path.spread([span.from, span.to], 11), seed, 16.0) {
    disc(pen, point, 1.2 + 2.2 * noise(seed, i), light(glimmer_hue, 1.0, lightness: 75))
  }

  // A jump back from a dead end is nearly a point, so this reaches past the arc's halo.
  for end in [span.from, span.to] { glow(pen, end, 36.0 + 12.0 * ripeness, glimmer_hue, 0.8) }
}

// A green line down each side of the stretch that the jump would cut off. Between them, the arc
// keeps its own color.
fn draw_cut_off(pen: Pen, points: [Vector], shortcut: Shortcut) {
  (first, last) = shortcut.cut_off()
  for side in Side.all {
    edge = List.filled_by(points.size, i => points[i] + across(points, i) * (side.sign * 14.0))
    line(pen, edge[first..=last], light(glimmer_hue, 0.85, lightness: 45), 4.5)
  }
}
