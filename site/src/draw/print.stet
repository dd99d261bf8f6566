// Paints the finished photograph, as sheet.stet lays it out.
import browser
import ../rules/ascent { Ascent }
import ../rules/floor { tower_of }
import ../rules/tower { Tower }
import ./camera { Camera }
import ./caption { draw_caption }
import ./fixtures { draw_baffle, draw_fan, draw_firefly }
import ./ink { Pen, fill }
import ./machine { draw_coil, draw_globes }
import ./sheet { Sheet, margin, panel_left, panel_width }
import ./traces { draw_exposure, unexposed_color }
import ./wires { draw_gaps, draw_wires }

pub fn draw_print(canvas: HTMLCanvasElement, ascent: Ascent) {
  // It shows just the floors that a foot entered, though the arc may loop above them.
  tower = tower_of(ascent.course.floors()[..ascent.floors_entered()])
  sheet = Sheet(ascent, tower.top())
  canvas.width = sheet.width
  canvas.height = sheet.height
  pen = canvas.get_context("2d") else return
  pen.fill_style = "#e9dfc8"
  pen.fill_rect(0, 0, sheet.width, sheet.height)
  for panel in 0..sheet.panel_count {
    pen.save()
    pen.begin_path()
    pen.rect(panel_left(panel), margin, panel_width, sheet.panel_height)
    pen.clip()
    fill(pen, unexposed_color)
    draw_panel(pen, sheet.camera(panel), ascent, tower)
    pen.restore()
  }

  draw_caption(pen, sheet.caption, margin, sheet.width - margin, sheet.height - margin)
}

fn draw_panel(pen: Pen, camera: Camera, ascent: Ascent, tower: Tower) {
  camera.aim(pen)
  pen.global_alpha = 0.6
  draw_coil(pen, 0.0)
  draw_globes(pen, ascent.climb.spark.tower.top())
  draw_gaps(
    pen,
    camera,
    ascent.climb.floor_tops[..ascent.floors_entered()],
    ascent.climb.spark.highest,
  )
  draw_wires(pen, camera, tower)
  for fan in tower.fans { draw_fan(pen, fan, 0) }
  for baffle in tower.baffles { draw_baffle(pen, baffle) }
  for firefly in ascent.climb.fireflies {
    if firefly.home.y < tower.top() and not firefly.is_caught() { draw_firefly(pen, firefly, 0, 0) }
  }

  pen.global_alpha = 1
  pen.global_composite_operation = :lighter
  draw_exposure(pen, camera, ascent.exposure)
}
