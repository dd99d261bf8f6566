// The brief lights of a catch, a jump, a snap, a restart and the top. Each is worked out from its
// age alone, so there are no particles to keep.
import browser
import math { tau }
import ../rules/flash { Flash, flash_ticks }
import ../rules/path
import ../rules/spark { Spark }
import ../rules/vector { Vector }
import ./camera { Camera }
import ./fixtures { firefly_hue }
import ./ink { Pen, circle, direction, disc, glow, light, line, noise, stroke }
import ./plasma { crackled, draw_bolt, glimmer_hue, strain_hue }

pub fn draw_flash(pen: Pen, flash: Flash, spark: Spark, seed: Int) {
  age = F64(flash.age) / F64(flash_ticks)
  match flash.event {
    :caught(prize) => draw_burst(pen, prize.place, firefly_hue, age)
    // A clean floor has just its score.
    :passed_clean(_) => {}
    :jumped(points) => {
      smoke = crackled(points, 1, 3.0 + 30.0 * age).map(point => point + Vector(0.0, 120.0 * age))
      draw_bolt(pen, smoke, glimmer_hue, 0.6 * (1.0 - age).powi(8))
    }
    :snapped(points) => draw_embers(pen, points, age)
    :struck => {
      gap = spark.tower.gap_passed(spark.highest)
      draw_burst(pen, Vector(0.0, gap), strain_hue(0.0), age)
    }
    :finished => draw_lightning(pen, Vector(0.0, spark.tower.top() + 34.0), age, seed)
    :guttered => draw_guttering(pen, spark, age)
  }
}

// An arc whose jar is empty shrinks to a dull thread, and fades where it stood.
fn draw_guttering(pen: Pen, spark: Spark, age: F64) {
  draw_bolt(pen, spark.points(), strain_hue(spark.strain()), (1.0 - age).powi(12))
  line(pen, spark.points(), light(25.0, (1.0 - age).powi(2), lightness: 50), 2.5)
}

fn draw_burst(pen: Pen, center: Vector, hue: F64, age: F64) {
  left = (1.0 - age).powi(5)
  glow(pen, center, 110.0, hue, 0.8 * left)
  circle(pen, center, 70.0 - 56.0 * left)
  stroke(pen, light(hue, left, lightness: 80), 2.5)
  for i in 0..14 {
    place = center + direction(tau * F64(i) / 14.0) * ((1.0 - left) * (40.0 + 70.0 * noise(i, 9)))
    disc(pen, place, 2.2, light(hue, (1.0 - age).powi(3), lightness: 78))
  }
}

// A score has a dark rim, so that it can be read whatever is behind it.
pub fn draw_score(pen: Pen, camera: Camera, flash: Flash) {
  words = flash.score_words() else return
  place = flash.score_place() else return
  (pixel, width) = (camera.pixel_of(place), flash.score_width() * camera.scale)
  pen.save()
  pen.reset_transform()
  pen.font = "bold {(26.0 * camera.scale).to_fixed(0)}px Georgia, serif"
  pen.text_align = :center
  pen.global_alpha = 1.0 - (F64(flash.age) / F64(flash_ticks)).powi(6)
  pen.stroke_style = "#0b0814"
  pen.line_width = 9.0 * camera.scale
  pen.stroke_text(words, pixel.x, pixel.y, width)
  pen.fill_style = light(firefly_hue, 1.0, lightness: 75)
  pen.fill_text(words, pixel.x, pixel.y, width)
  pen.restore()
}

// A snapped arc breaks into beads, which scatter and fall.
fn draw_embers(pen: Pen, points: [Vector], age: F64) {
  hue = strain_hue(1.0)
  draw_bolt(pen, crackled(points, 2, 9.0), hue, (1.0 - age).powi(14))
  for i, point in points {
    flung = direction(tau * noise(i, 11)) * (150.0 * age * noise(i, 12))
    place = point + flung - Vector(0.0, 240.0 * age * age)
    disc(pen, place, 8.0, light(hue, 0.2 * (1.0 - age).powi(3)))
    disc(pen, place, 2.6, light(hue + 15.0, (1.0 - age).powi(2), lightness: 72))
  }
}

fn draw_lightning(pen: Pen, source: Vector, age: F64, seed: Int) {
  glow(pen, source, 520.0, 225.0, 0.6 * (1.0 - age))
  for i in 0..5 {
    end = source + direction(0.55 + 0.5 * F64(i)) * (900.0 * min(6.0 * age + 0.05, 1.0))
    bolt = [source] + path.spread([source, end], 26)
    draw_bolt(pen, crackled(bolt, seed / 3 + 10 * i, 34.0), 200.0 + 22.0 * F64(i), 1.0 - age * age)
  }
}
