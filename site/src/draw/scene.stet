// One frame of the game, from the back to the front.
import browser
import ../rules/climb { Climb }
import ./camera { Camera }
import ./fixtures { draw_baffle, draw_draft, draw_fan, draw_firefly }
import ./ink { Pen }
import ./plasma { draw_arc, draw_glimmer }
import ./wires { draw_fork_arrows, draw_gaps, draw_wires }

pub fn draw_scene(pen: Pen, camera: Camera, climb: Climb) {
  spark = climb.spark
  seed = climb.ticks / 3
  pen.reset()
  camera.aim(pen)
  draw_gaps(pen, camera, spark)
  draw_wires(pen, camera, spark.tower)
  draw_fork_arrows(pen, spark)
  draw_fixtures(pen, camera, climb)
  draw_draft(pen, spark.arc.height() + 60.0, climb.breath, climb.ticks)

  pen.global_composite_operation = :lighter
  draw_glimmer(pen, spark, seed)
  draw_arc(pen, spark, seed)
}

fn draw_fixtures(pen: Pen, camera: Camera, climb: Climb) {
  for fan in climb.spark.tower.fans {
    if camera.sees(fan.height, margin: 130.0) { draw_fan(pen, fan, climb.ticks) }
  }

  for baffle in climb.spark.tower.baffles { draw_baffle(pen, baffle) }
  for firefly in climb.fireflies {
    if camera.sees(firefly.home.y) and not firefly.is_caught() { draw_firefly(pen, firefly, climb.ticks) }
  }
}
