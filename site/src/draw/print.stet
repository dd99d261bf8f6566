// The finished photograph. A tower is too tall for one sheet, so it's cut into panels, which are
// read from the bottom left to the top right.
import browser
import ../rules/ascent { Ascent }
import ../rules/tower { half_width }
import ../rules/vector { Vector }
import ./camera { Camera }
import ./fixtures { draw_baffle, draw_fan, draw_firefly }
import ./ink { Pen }
import ./machine { draw_coil, draw_globes }
import ./masonry { ground }
import ./traces { draw_exposure }
import ./wires { draw_gaps, draw_wires }

const panel_width = 2.0 * half_width
const margin = 56.0
const gutter = 20.0
const caption_height = 90.0

// The room above the top gap, for the globes.
pub const headroom = 130.0

pub fn draw_print(canvas: HTMLCanvasElement, ascent: Ascent) {
  whole_height = ascent.climb.spark.tower.top() + headroom - ground

  // This is the fewest panels that make the print wider than it's tall.
  count = (whole_height / panel_width).sqrt().ceil()
  panel_height = (whole_height / count).ceil()
  width = 2.0 * margin + count * (panel_width + gutter) - gutter
  height = 2.0 * margin + panel_height + caption_height
  canvas.width = width
  canvas.height = height
  pen = canvas.get_context("2d") else return
  pen.fill_style = "#e9dfc8"
  pen.fill_rect(0, 0, width, height)
  for panel in 0..count.to_int_clamped() {
    left = margin + F64(panel) * (panel_width + gutter)
    anchor = Vector((left + half_width) / width, (margin + caption_height) / height)
    pen.save()
    pen.begin_path()
    pen.rect(left, margin, panel_width, panel_height)
    pen.clip()
    pen.fill_style = "#07060f"
    pen.fill()
    draw_panel(
      pen,
      Camera { width, height, focus: ground + F64(panel) * panel_height, anchor, scale: 1.0 },
      ascent,
    )
    pen.restore()
  }

  draw_caption(pen, width, height - margin, ascent)
}

fn draw_panel(pen: Pen, camera: Camera, ascent: Ascent) {
  spark = ascent.climb.spark
  camera.aim(pen)
  pen.global_alpha = 0.6
  draw_coil(pen, 0.0)
  draw_globes(pen, spark.tower.top())
  draw_gaps(pen, camera, spark)
  draw_wires(pen, camera, spark.tower)
  for fan in spark.tower.fans { draw_fan(pen, fan, 0) }
  for baffle in spark.tower.baffles { draw_baffle(pen, baffle) }
  for firefly in ascent.climb.fireflies {
    if not firefly.is_caught() { draw_firefly(pen, firefly, 0, 0) }
  }

  pen.global_alpha = 1
  pen.global_composite_operation = :lighter
  draw_exposure(pen, camera, ascent.exposure)
}

fn draw_caption(pen: Pen, width: F64, baseline: F64, ascent: Ascent) {
  pen.fill_style = "#3a2f2a"
  pen.font = "italic 46px Georgia, serif"
  name = match ascent.course {
    :tower(level) => "plate {level.numeral}. {level.title}"
    :storm(number) => "storm {number}"
  }

  pen.fill_text("The Climbing Spark, {name}", margin, baseline)
  pen.text_align = :right
  pen.fill_text(ascent.climb.summary(), width - margin, baseline)
}
