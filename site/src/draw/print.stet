// The finished photograph. A tower is too tall for one sheet, so it's cut into panels, which are
// read from the bottom left to the top right.
import browser
import ../rules/ascent { Ascent }
import ../rules/floor { stack }
import ../rules/tower { Tower, half_width }
import ../rules/vector { Vector }
import ./camera { Camera }
import ./fixtures { draw_baffle, draw_fan, draw_firefly }
import ./ink { Pen }
import ./machine { draw_coil, draw_globes }
import ./masonry { ground }
import ./traces { draw_exposure }
import ./wires { draw_gaps, draw_wires }

const panel_width = 2.0 * half_width
const margin = 56.0
const gutter = 20.0

// The room above the top gap, for the globes.
pub const headroom = 130.0

// The height at which the last panel stops, if its wires end at `wires_top`.
fn print_top(ascent: Ascent, wires_top: F64) -> F64 {
  claim ascent.exposure.fits_under(result)

  max(wires_top + headroom, ascent.exposure.top)
}

pub fn draw_print(canvas: HTMLCanvasElement, ascent: Ascent) {
  // It shows just the floors that a foot entered, though the arc may loop above them.
  tower = stack(ascent.course.floors()[..ascent.floors_entered()]).spark.tower
  whole_height = print_top(ascent, tower.top()) - ground

  // This is the fewest panels that make the print wider than it's tall, but one floor isn't cut up.
  count = if ascent.floors_entered() == 1 {
    1.0
  } else {
    (whole_height / panel_width).sqrt().ceil()
  }

  panel_height = (whole_height / count).ceil()
  width = 2.0 * margin + count * (panel_width + gutter) - gutter
  caption_height = if ascent.course is :storm(_) { 3.0 * storm_letter_size(width) } else { 90.0 }
  height = 2.0 * margin + panel_height + caption_height
  canvas.width = width
  canvas.height = height
  pen = canvas.get_context("2d") else return
  pen.fill_style = "#e9dfc8"
  pen.fill_rect(0, 0, width, height)
  for panel in 0..count.to_int_clamped() {
    left = margin + F64(panel) * (panel_width + gutter)
    anchor = Vector((left + half_width) / width, (margin + caption_height) / height)
    pen.save()
    pen.begin_path()
    pen.rect(left, margin, panel_width, panel_height)
    pen.clip()
    pen.fill_style = "#07060f"
    pen.fill()
    draw_panel(
      pen,
      Camera { width, height, focus: ground + F64(panel) * panel_height, anchor, scale: 1.0 },
      ascent,
      tower,
    )
    pen.restore()
  }

  draw_caption(pen, width, height - margin, ascent)
}

fn draw_panel(pen: Pen, camera: Camera, ascent: Ascent, tower: Tower) {
  camera.aim(pen)
  pen.global_alpha = 0.6
  draw_coil(pen, 0.0)
  draw_globes(pen, ascent.climb.spark.tower.top())
  draw_gaps(
    pen,
    camera,
    ascent.climb.floor_tops[..ascent.floors_entered()],
    ascent.climb.spark.highest,
  )
  draw_wires(pen, camera, tower)
  for fan in tower.fans { draw_fan(pen, fan, 0) }
  for baffle in tower.baffles { draw_baffle(pen, baffle) }
  for firefly in ascent.climb.fireflies {
    if firefly.home.y < tower.top() and not firefly.is_caught() { draw_firefly(pen, firefly, 0, 0) }
  }

  pen.global_alpha = 1
  pen.global_composite_operation = :lighter
  draw_exposure(pen, camera, ascent.exposure)
}

// A storm's print can be one panel wide or five, so its letters grow with it.
fn storm_letter_size(width: F64) -> F64 { max(34.0, width / 55.0).round() }

fn draw_caption(pen: Pen, width: F64, baseline: F64, ascent: Ascent) {
  pen.fill_style = "#3a2f2a"
  match ascent.course {
    :tower(level) => {
      pen.font = "italic 46px Georgia, serif"
      pen.fill_text("The Climbing Spark, plate {level.numeral}. {level.title}", margin, baseline)
      pen.text_align = :right
      pen.fill_text(ascent.summary(), width - margin, baseline)
    }
    :storm(number) => {
      (size, room) = (storm_letter_size(width), width - 2.0 * margin)
      pen.font = "italic {size}px Georgia, serif"
      pen.fill_text("The Climbing Spark, storm {number}", margin, baseline - 1.4 * size, room)
      pen.fill_text(ascent.summary(), margin, baseline, room)
    }
  }
}
