// One frame of the game, from the back to the front.
import browser
import ../rules/climb { Climb }
import ./camera { Camera }
import ./ink { Pen }
import ./plasma { draw_arc, draw_glimmer }
import ./wires { draw_fork_arrows, draw_gaps, draw_wires }

pub fn draw_scene(pen: Pen, camera: Camera, climb: Climb) {
  spark = climb.spark
  seed = climb.ticks / 3
  pen.reset()
  camera.aim(pen)
  draw_gaps(pen, camera, spark)
  draw_wires(pen, camera, spark.tower)
  draw_fork_arrows(pen, spark)

  pen.global_composite_operation = :lighter
  draw_glimmer(pen, spark, seed)
  draw_arc(pen, spark, seed)
}
