// A climb as the player sees it: with its picture, the camera's height and what has just happened.
import ./climb { Climb, Event, clean_bonus }
import ./counting { count_overflowed, raise }
import ./course { Course }
import ./exposure { Exposure }
import ./floor { stack }
import ./jar { Jar, drained }
import ./spark { Spark, relight_ticks }
import ./vector { Side, Vector }

// How long an event's flash lasts.
pub const flash_ticks = 100

// The camera spends the start of the dark on the snap, and its end on the gap.
const snap_view_ticks = 20
const gap_view_ticks = 15
const glide_ticks = relight_ticks - snap_view_ticks - gap_view_ticks

// The room that a score needs, from top to bottom.
const score_height = 30.0

// `lift` is how far a score has been raised, to keep it off the others.
pub data Flash { event: Event, age: Int = 0, lift: F64 = 0.0 }

// Scores all rise at one speed, so one that starts clear of those that are showing stays clear.
fn Flash.new(event: Event, showing: [Flash]) -> Flash {
  flash = Flash { event }
  start = flash.score_place() else return flash
  var height = start.y
  in_line = showing.filter_map(shown => {
    place = try shown.score_place()
    room = (shown.score_width() + flash.score_width()) / 2.0
    if (place.x - start.x).abs() < room { place.y } else { none }
  })

  for other in in_line.sorted() {
    if (other - height).abs() < score_height { height = other + score_height }
  }

  Flash { ..flash, lift: height - start.y }
}

// Where the score of a catch or a clean floor is printed. It floats up as it fades.
pub fn Flash.score_place(self) -> Vector? {
  source = match @event {
    :caught(prize) => prize.place
    :passed_clean(gap) => Vector(0.0, gap)
    else => return none
  }

  source + Vector(0.0, 14.0 + @lift + 0.7 * F64(@age))
}

pub fn Flash.score_words(self) -> Text? {
  match @event {
    :caught(prize) => "+{prize.charge()}"
    :passed_clean(_) => "Clean +{clean_bonus}"
    else => none
  }
}

// The room that a score needs, from side to side.
pub fn Flash.score_width(self) -> F64 {
  if @event is :passed_clean(_) { 150.0 } else { 80.0 }
}

// The ticks that a catch has put in the jar, or that a snap has spilled, which are negative.
pub data Splash { ticks: Int, age: Int = 0 }

pub type Ascent {
  pub readonly course: Course,
  pub readonly climb: Climb,
  pub readonly exposure: Exposure = Exposure(),
  pub readonly flashes: List<Flash> = [],
  // The latest one, for as long as a flash lasts.
  pub readonly splash: Splash? = none,
  // The greatest height that either foot has reached, in any try.
  highest_foot: F64 = 0.0,
  // Unlike the climb's own count of ticks, this runs on after its end.
  pub readonly clock: Int = 0,
  // The height that the camera is looking at.
  pub readonly focus: F64 = 0.0,
}
  // A storm has a jar, and none of the five towers does.
  claim (@climb.jar is not none) == (@course is :storm(_))
  // The picture shows every failed try, up to 900 of them.
  claim min(@exposure.snaps_shown(), 900) == min(@climb.snaps, 900)
  // For the last 15 ticks of the dark, the camera is on the gap where the arc will be struck.
  claim if 0 < @climb.spark.dark_ticks <= 15 {
    @climb.spark.tower.is_highest_gap_passed(@focus, @climb.spark.highest)
  }

// This and `tick` can reach no clock, dice or window, so the same blowing gives the same climb.
pub fn Ascent.new(course: Course) -> Ascent uses nothing {
  claim result.course == course
  claim if course is :storm(_) { result.climb.jar == 1800 }

  Ascent { course, climb: stack(course.floors(), jar: course.starting_jar()) }
}

pub fn Ascent.floors_passed(self) -> Int { @climb.floors_passed() }

// The first floor is entered at once, and each of the others when a foot goes above its gap.
pub fn Ascent.floors_entered(self) -> Int {
  min(1 + @climb.floor_tops.count(top => top < @highest_foot), @climb.floor_tops.size)
}

pub fn Ascent.summary(self) -> Text {
  if @course is :tower(_) { return @climb.summary() }
  "{@floors_passed()} of {@climb.floor_tops.size} floors, {@climb.summary()}"
}

pub fn Ascent.tick(edit self, blowing: Side?) -> List<Event> uses nothing {
  // A panic or an endless loop here would freeze the game, and would satisfy every other claim.
  claim never panics except [count_overflowed]
  claim terminates

  // The arc lives just one tick for each of the game's.
  claim Spark.tick.calls.size == if old @climb.has_ended() { 0 } else { 1 }
  claim @course == old @course

  // Only a firefly fills the jar that the player sees.
  claim if (old @climb.jar) is some(had) and @climb.jar is some(has) and has > had {
    @climb.caught_count() > old @climb.caught_count()
  }

  // Not even a snap takes back any of the charge that the player sees.
  claim @climb.charge >= old @climb.charge

  // Nothing else moves or replaces it, so its rules hold for the arc that the player sees.
  spec before = old @climb.spark
  claim if old @climb.has_ended() {
    identical(@climb.spark, before)
  } else {
    identical(@climb.spark, before.after_tick(@climb.breath))
  }

  // The camera stays on a snap for 20 ticks, and is level with both feet as a new arc is struck.
  claim if before.dark_ticks > 50 { identical(@focus, old @focus) }
  claim if not before.is_lit() and @climb.spark.is_lit() {
    @focus == @climb.spark.arc.left.height and @focus == @climb.spark.arc.right.height
  }

  raise(edit @clock)
  for edit flash in @flashes { raise(edit flash.age) }
  @flashes.retain(flash => flash.age < flash_ticks)
  if edit @splash is some(splash) { raise(edit splash.age) }
  if @splash?.age == flash_ticks { @splash = none }
  @focus = next_focus(@focus, @climb.spark)
  if @climb.has_ended() { return [] }

  jar_before = copy @climb.jar
  events = @climb.tick(blowing)
  prove if not before.is_lit() and @climb.spark.is_lit() {
    @focus == @climb.spark.arc.left.height and @focus == @climb.spark.arc.right.height
  }

  if splash_between(jar_before, @climb) is some(splash) { @splash = splash }
  @highest_foot =
    max(@highest_foot, max(@climb.spark.arc.left.height, @climb.spark.arc.right.height))
  @exposure.record(@climb, events)
  for event in events { @flashes.push(Flash(event, @flashes)) }
  events
}

// What a tick has done to the jar, apart from draining it.
fn splash_between(jar_before: Jar?, climb: Climb) -> Splash? {
  (before, after) = (try jar_before, try climb.jar)
  ticks = after - (if climb.spark.is_lit() { drained(before) } else { before })
  if ticks == 0 { none } else { Splash { ticks } }
}

// The camera trails a lit arc. In the dark, it glides from the snap to the gap.
fn next_focus(focus: F64, spark: Spark) -> F64 {
  if spark.is_lit() { return focus + (spark.arc.height() - focus) * 0.08 }
  ticks_to_go = spark.dark_ticks - gap_view_ticks
  if ticks_to_go > glide_ticks { return focus }
  gap = spark.tower.gap_passed(spark.highest)
  if ticks_to_go <= 1 { return gap }
  gap + (focus - gap) * way_left(ticks_to_go - 1) / way_left(ticks_to_go)
}

// The share of the glide's distance that's still to go. It starts and ends gently.
fn way_left(ticks_to_go: Int) -> F64 {
  time = F64(ticks_to_go) / F64(glide_ticks)
  time * time * (3.0 - 2.0 * time)
}

// Whether the climb has ended, and its last flash has died away.
pub fn Ascent.is_over(self) -> Bool { @climb.has_ended() and @flashes.is_empty() }
