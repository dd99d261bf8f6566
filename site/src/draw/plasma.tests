import test_tabs { TestColor }
import ../rules/levels { Level }
import ../rules/vector { Side }
import ../watching { Watch }

with test_tabs

// The arc and its trail always have more blue than green, and the copper and brass more red.
fn is_green(color: TestColor) -> Bool { color.g > 110 and color.g > max(color.r, color.b) + 15 }

// A foot's glow can reach the middle of a short glimmer, so this also looks just beside the place.
fn is_green_near(watch: Watch, place: Vector) -> Bool {
  offsets = [0.0, 10.0, -10.0]
  offsets.any(y => offsets.any(x => is_green(watch.color_at(place + Vector(x, y)))))
}

fn is_glimmer_showing(watch: Watch) -> Bool {
  spark = watch.spark()
  glimmer = spark.glimmer else return false
  span = glimmer.shortcut.line(spark.points(), spark.tower)
  is_green_near(watch, span.from.toward(span.to, 0.5)) and not watch.is_covered(span)
}

// Plays up to the next jump, and counts the ticks in a row for which its shortcut showed before it.
fn ticks_of_warning(edit watch: Watch) -> Int {
  watch.show_every_tick()
  var shown = 0
  loop {
    watch.play_frame()
    expect watch.twin.climb.snaps == 0
    if watch.twin.flashes.any(flash => flash.age == 0 and flash.event is :jumped(_)) {
      return shown
    }

    if watch.spark().glimmer?.ticks == 0 { shown = 0 }
    shown = if is_glimmer_showing(watch) { shown + 1 } else { 0 }
  }
}

// A glimmer shows in the tick that finds it, and in 45 more.
const whole_warning = 46

test "a shortcut across a loop shows in every tick of its warning" {
  set_time_limit(5m)
  var watch = Watch(:cellar)
  watch.blow_until(:right, 55)
  expect not is_green_near(watch, Vector(0.0, watch.spark().arc.height()))
  expect ticks_of_warning(edit watch) == whole_warning
}

test "a shortcut that's far below the feet, at a glass post, isn't hidden by the hint" {
  set_time_limit(10m)
  var watch = Watch(:gallery)
  watch.blow_until(none, 840)
  watch.blow(:left)
  expect ticks_of_warning(edit watch) == whole_warning
}

// At `tick`, the tower's route has the foot on `side` near the tip of a dead end.
fn ticks_of_warning_at_dead_end(level: Level, tick: Int, side: Side) -> Int {
  var watch = Watch(level)
  watch.follow_route_until(tick)
  watch.blow(none)
  index = watch.spark().arc.foot(side).branch else panic("the foot is on its trunk")
  dead_end = watch.spark().tower.electrode(side).branches[index].wire
  expect watch.stands_out(dead_end.at(dead_end.bottom() + 80.0), Vector(side.sign * 30.0, 0.0))
  shown = ticks_of_warning(edit watch)
  expect watch.spark().arc.foot(side).branch is none
  shown
}

test "the left foot's jump back from a dead end shows in every tick of its warning" {
  set_time_limit(10m)
  expect ticks_of_warning_at_dead_end(:stair, 1600, :left) == whole_warning
}

test "the right foot's jump back from a dead end shows in every tick of its warning" {
  set_time_limit(10m)
  expect ticks_of_warning_at_dead_end(:spire, 920, :right) == whole_warning
}
