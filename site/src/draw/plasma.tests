import test_tabs { TestColor }
import ../playing { length_percent }
import ../rules/levels { Level }
import ../rules/vector { Side }
import ../watching { Watch, brightness }

with test_tabs

// The arc and its trail always have more blue than green, and the copper and brass more red.
fn is_green(color: TestColor) -> Bool { color.g > 110 and color.g > max(color.r, color.b) + 15 }

// A foot's glow can reach the middle of a short glimmer, so this also looks just beside the place.
fn is_green_near(watch: Watch, place: Vector) -> Bool {
  offsets = [0.0, 10.0, -10.0]
  offsets.any(y => offsets.any(x => is_green(watch.color_at(place + Vector(x, y)))))
}

fn is_glimmer_showing(watch: Watch) -> Bool {
  spark = watch.spark()
  glimmer = spark.glimmer else return false
  span = glimmer.shortcut.line(spark.points(), spark.tower)
  is_green_near(watch, span.from.toward(span.to, 0.5)) and not watch.is_covered(span)
}

// Plays up to the next jump, and counts the ticks in a row before it for which both its shortcut
// and the stretch that it cuts off showed.
fn ticks_of_warning(edit watch: Watch) -> Int {
  watch.show_every_tick()
  var shown = 0
  loop {
    watch.play_frame()
    expect watch.twin.climb.snaps == 0
    if watch.twin.flashes.any(flash => flash.age == 0 and flash.event is :jumped(_)) {
      return shown
    }

    if watch.spark().glimmer?.ticks == 0 { shown = 0 }
    shown = if is_glimmer_showing(watch) and is_cut_off_marked(watch) { shown + 1 } else { 0 }
  }
}

// A glimmer shows in the tick that finds it, and in 45 more.
const whole_warning = 46

test "a shortcut across a loop shows in every tick of its warning" {
  set_time_limit(5m)
  var watch = Watch(:cellar)
  watch.blow_until(:right, 55)
  expect not is_green_near(watch, Vector(0.0, watch.spark().arc.height()))
  expect ticks_of_warning(edit watch) == whole_warning
}

test "a shortcut just above a gap isn't hidden by the clean floor's score" {
  set_time_limit(5m)
  var watch = Watch(:cellar)
  watch.look_away()
  watch.blow_until(none, 460)
  watch.resize(640, 385)
  watch.blow(:left)
  expect ticks_of_warning(edit watch) == whole_warning
  expect watch.twin.flashes.any(flash => flash.event is :passed_clean(_))
}

test "a shortcut that's far below the feet, at a glass post, isn't hidden by the hint" {
  set_time_limit(10m)
  (width, height) = each((640, 385), (320, 454))
  var watch = Watch(:gallery)
  watch.blow_until(none, 840)
  watch.resize(width, height)
  watch.blow(:left)
  expect ticks_of_warning(edit watch) == whole_warning
}

// At `tick`, the tower's route has the foot on `side` near the tip of a dead end.
fn ticks_of_warning_at_dead_end(level: Level, tick: Int, side: Side) -> Int {
  var watch = Watch(level)
  watch.follow_route_until(tick)
  watch.blow(none)
  index = watch.spark().arc.foot(side).branch else panic("the foot is on its trunk")
  dead_end = watch.spark().tower.electrode(side).branches[index].wire
  expect watch.stands_out(dead_end.at(dead_end.bottom() + 80.0), Vector(side.sign * 30.0, 0.0))
  shown = ticks_of_warning(edit watch)
  expect watch.spark().arc.foot(side).branch is none
  shown
}

test "the left foot's jump back from a dead end shows in every tick of its warning" {
  set_time_limit(10m)
  expect ticks_of_warning_at_dead_end(:stair, 1600, :left) == whole_warning
}

test "the right foot's jump back from a dead end shows in every tick of its warning" {
  set_time_limit(10m)
  expect ticks_of_warning_at_dead_end(:spire, 920, :right) == whole_warning
}

// Whether there's green beside the stretch that the jump would leave, and none beside the rest. It
// looks between the spikes, and away from the glimmer's own glow.
fn is_cut_off_marked(watch: Watch) -> Bool {
  (spark, points) = (watch.spark(), watch.spark().points())
  shortcut = spark.glimmer?.shortcut else return false
  after = shortcut.reroute(spark.arc, spark.tower).points(spark.tower)
  var marked = 0
  for i in 4..45 by 3 {
    if shortcut.line(points, spark.tower).distance_to(points[i]) < 30.0 { continue }
    is_cut_off = after.all(kept => kept.distance_to(points[i]) > 10.0)
    is_marked = [14.0, -14.0].any(out => is_green(watch.color_at(beside_arc(spark, i, out))))
    if is_marked != is_cut_off { return false }
    if is_cut_off { marked += 1 }
  }

  marked >= 2
}

test "the stretch from a stranded foot to its trunk is marked in every tick of the glimmer" {
  set_time_limit(10m)
  var watch = Watch(:stair)
  watch.look_away()
  watch.follow_route_until(1650)
  watch.resize(640, 385)
  watch.show_every_tick()
  for tick in 1659..=1705 {
    watch.follow_route_until(tick)
    expect watch.spark().tower.left.strands(watch.spark().arc.left) == (tick < 1705)
    expect is_cut_off_marked(watch) == (tick < 1705)
  }
}

// The place that's `distance` outside the arc's point number `i`.
fn beside_arc(spark: Spark, i: Int, distance: F64) -> Vector {
  points = spark.points()
  points[i] + (points[i + 1] - points[i - 1]).unit().turned_left() * distance
}

test "the arc is blue while it's short, and red just before it snaps" {
  set_time_limit(2m)
  var watch = Watch(:cellar)
  watch.blow_until(none, 190)
  short = watch.color_at(beside_arc(watch.spark(), 24, 5.0))
  expect short.b > short.r + 50
  watch.blow(:left)
  watch.play_until(spark => spark.strain() > 0.95)
  long = watch.color_at(beside_arc(watch.spark(), 25, 5.0))  // This is between two spikes.
  expect long.r > long.b + 50
}

// A spike is a shape, so this counts the places where the arc's edge is far brighter than it is
// just beside them, on both sides of the arc, whatever its color.
fn has_spikes(watch: Watch) -> Bool {
  edges = [-9.0, 9.0].map(distance => {
    List.filled_by(25, i => brightness(watch.color_at(beside_arc(watch.spark(), 12 + i, distance))))
  })

  var spikes = 0
  for i in 1..24 {
    if edges.all(edge => edge[i] > max(edge[i - 1], edge[i + 1]) + 100) { spikes += 1 }
  }

  spikes >= 4
}

// Blows until a quarter of a second after the spikes show, and then rests until they've gone.
fn heed_spikes(edit watch: Watch, side: Side) {
  watch.blow(side)
  watch.show_every_tick()
  var spiked_ticks = 0
  while spiked_ticks == 0 or length_percent(watch.tab) >= 75 {
    watch.play_frame()
    expect watch.twin.climb.snaps == 0
    percent = length_percent(watch.tab)
    if percent < 70 and watch.twin.clock % 10 != 0 { continue }
    expect has_spikes(watch) == (percent >= 80)
    if percent >= 80 { spiked_ticks += 1 }
    if spiked_ticks > 15 { watch.blow(none) }
  }

  expect spiked_ticks > 15
}

test "the arc has spikes just while the gauge reads 80% or more, which is in time to let go" {
  set_time_limit(10m)
  (start, side, is_calm) =
    each((0, Side.right, false), (190, Side.left, true), (650, Side.right, false))
  var watch = Watch(:cellar)
  watch.tab.set_reduced_motion(is_calm)
  watch.blow_until(none, start)
  heed_spikes(edit watch, side)
}

// The side of a point that the arc's white core has crackled to, or none if it's about centered.
fn crackle_at(watch: Watch, i: Int) -> Side? {
  lean = watch.color_at(beside_arc(watch.spark(), i, 2.0)).g
    - watch.color_at(beside_arc(watch.spark(), i, -2.0)).g
  if lean > 150 { :left } else if lean < -150 { :right } else { none }
}

// Plays five frames, and counts the points where the crackle changes sides.
fn flickering_points(edit watch: Watch) -> Int {
  var sides = List.filled(20, List<Side>())
  for _ in 0..5 {
    watch.play_frame()
    for i in 0..sides.size {
      if crackle_at(watch, 14 + i) is some(side) { sides[i].push(side) }
    }
  }

  expect sides.count(seen => not seen.is_empty()) >= 10
  sides.count(seen => seen.has(:left) and seen.has(:right))
}

test "the arc's crackle holds still for someone who has asked for less motion" {
  set_time_limit(5m)
  is_reduced = each(false, true)
  var watch = Watch(:cellar)
  watch.tab.set_reduced_motion(is_reduced)
  watch.blow_until(none, 190)
  watch.blow_until(:left, 240)

  // The crackle is only a few units wide, so it takes a sharp screen to measure.
  watch.tab.resize(640, 385, pixel_ratio: 3.0)
  expect (flickering_points(edit watch) == 0) == is_reduced
}
