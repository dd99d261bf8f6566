// One frame of the game, from the back to the front.
import browser
import ../rules/climb { Climb }
import ../rules/ascent { Ascent }
import ../rules/flash { Flash }
import ./flashes { draw_flash, draw_score }
import ./camera { Camera }
import ./fixtures { draw_baffle, draw_draft, draw_fan, draw_fan_arrows, draw_firefly }
import ./ink { Pen, glow }
import ./machine { draw_coil, draw_globes }
import ./masonry { draw_masonry, roof_under }
import ./night { draw_night }
import ./plasma { draw_arc, draw_feet, draw_glimmer, draw_spikes, strain_hue }
import ./traces { draw_warm_trail }
import ./wires { draw_fork_arrows, draw_gaps, draw_wires }

// `is_calm` stills whatever play doesn't depend on, for people who have asked for less motion.
pub fn draw_scene(pen: Pen, camera: Camera, ascent: Ascent, is_calm: Bool) {
  climb = ascent.climb
  spark = climb.spark
  seed = if is_calm { 0 } else { ascent.clock / 3 }
  scenery_tick = if is_calm { 0 } else { climb.ticks }
  pen.reset()
  camera.aim(pen)
  draw_setting(pen, camera, climb, scenery_tick)
  draw_gaps(pen, camera, ascent.climb.floor_tops, spark.highest)
  draw_wires(pen, camera, spark.tower)
  draw_fork_arrows(pen, spark)
  draw_fixtures(pen, camera, climb, scenery_tick)
  if is_calm {
    for fan in spark.tower.fans { draw_fan_arrows(pen, fan) }
  }

  if not climb.is_lost() {
    draw_draft(pen, spark.arc.height() + 60.0, climb.breath, scenery_tick)
  }

  pen.global_composite_operation = :lighter
  draw_warm_trail(pen, ascent.exposure, ascent.clock)
  if climb.is_burning() { draw_arc(pen, spark, seed) }
  for flash in ascent.flashes { draw_flash(pen, flash, spark, seed) }

  // Light adds up to white, so the glimmer is painted over it, to keep it green.
  pen.global_composite_operation = :source_over
  for flash in ascent.flashes {
    if is_under_glimmer(flash, climb) { draw_score(pen, camera, flash) }
  }

  if climb.is_burning() {
    draw_glimmer(pen, spark, seed)
    draw_spikes(pen, spark)
    pen.global_composite_operation = :lighter
    draw_feet(pen, spark)
    pen.global_composite_operation = :source_over
  }

  for flash in ascent.flashes {
    if not is_under_glimmer(flash, climb) { draw_score(pen, camera, flash) }
  }
}

// A clean floor's score rises between the feet, where it would hide a shortcut's warning.
fn is_under_glimmer(flash: Flash, climb: Climb) -> Bool {
  flash.event is :passed_clean(_) and climb.spark.glimmer is not none
}

fn draw_setting(pen: Pen, camera: Camera, climb: Climb, scenery_tick: Int) {
  spark = climb.spark
  middle = spark.arc.beads[spark.arc.beads.size / 2]
  strain = if climb.is_burning() { spark.strain() } else { 0.0 }
  draw_night(pen, camera)
  draw_masonry(pen, camera, roof_under(spark.tower.top()), middle, scenery_tick)
  draw_coil(pen, strain)
  draw_globes(pen, spark.tower.top())
  if climb.is_burning() {
    glow(pen, middle, 240.0 + 160.0 * strain, strain_hue(strain), 0.2)
  }
}

fn draw_fixtures(pen: Pen, camera: Camera, climb: Climb, scenery_tick: Int) {
  for fan in climb.spark.tower.fans {
    if camera.sees(fan.height, margin: 130.0) { draw_fan(pen, fan, scenery_tick) }
  }

  for baffle in climb.spark.tower.baffles {
    if camera.sees(baffle.from.y) or camera.sees(baffle.to.y) { draw_baffle(pen, baffle) }
  }

  for firefly in climb.fireflies {
    if camera.sees(firefly.home.y) and not firefly.is_caught() {
      draw_firefly(pen, firefly, climb.ticks, scenery_tick)
    }
  }
}
