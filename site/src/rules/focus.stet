// How the height that the camera looks at follows the arc.
import ./spark { Spark, relight_ticks }

// The camera spends the start of the dark on the snap, and its end on the gap.
const snap_view_ticks = 20
const gap_view_ticks = 15
const glide_ticks = relight_ticks - snap_view_ticks - gap_view_ticks

// The camera trails a lit arc. In the dark, it glides from the snap to the gap.
pub fn next_focus(focus: F64, spark: Spark) -> F64 {
  // This comes before the spark's own tick, so it's at the gap as the last 15 ticks of dark begin.
  claim if 0 < spark.dark_ticks <= 16 { spark.tower.is_highest_gap_passed(result, spark.highest) }

  if spark.is_lit() { return focus + (spark.arc.height() - focus) * 0.08 }
  ticks_to_go = spark.dark_ticks - gap_view_ticks
  if ticks_to_go > glide_ticks { return focus }
  gap = spark.tower.gap_passed(spark.highest)
  if ticks_to_go <= 1 { return gap }
  gap + (focus - gap) * way_left(ticks_to_go - 1) / way_left(ticks_to_go)
}

// The share of the glide's distance that's still to go. It starts and ends gently.
fn way_left(ticks_to_go: Int) -> F64 {
  time = F64(ticks_to_go) / F64(glide_ticks)
  time * time * (3.0 - 2.0 * time)
}
