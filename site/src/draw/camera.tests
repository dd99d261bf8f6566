import test_tabs
import ../watching { Watch, is_white_hot }

with test_tabs

// Looks at every tick from a snap to just after its restart, in a wide window.
fn watch_restart(edit watch: Watch, snap_tick: Int, gap: F64) {
  watch.show_every_tick()
  watch.resize(1280, 800)
  watch.play_until(spark => not spark.is_lit())
  expect watch.twin.clock == snap_tick
  snap = Vector(0.0, watch.spark().arc.height())
  for since in 0..75 {
    expect watch.spark().is_lit() == (since >= 70)
    if since <= 20 { expect watch.is_in_view(snap) }
    for side in [-1.0, 1.0] {
      (lamp, foot) =
        (Vector(side * 78.0, gap), watch.spark().points()[if side < 0.0 { 0 } else { 48 }])
      if since >= 55 {
        expect watch.is_in_view(lamp) and watch.color_at(lamp).b > 220
      }

      if since >= 70 {
        expect watch.is_in_view(foot) and is_white_hot(watch.color_at(foot))
      }
    }

    watch.play_frame()
  }
}

test "the second tower's idle arc is seen to snap, and then to restart" {
  set_time_limit(5m)
  var watch = Watch(:stair)
  watch.look_away()
  watch.blow_until(none, 1025)
  watch_restart(edit watch, 1031, 860.0)
}

test "a restart is seen even when it's a whole floor below the snap" {
  set_time_limit(5m)
  var watch = Watch(:loft)
  watch.look_away()
  watch.follow_route_until(1800)
  watch.blow_until(:left, 1860)
  watch_restart(edit watch, 1867, 1560.0)
}
