// A climb as the player sees it: with its picture, the camera's height and what has just happened.
import ./climb { Climb, Event }
import ./counting { count_overflowed, raise }
import ./course { Course }
import ./exposure { Exposure }
import ./flash { Flash, age_flashes }
import ./floor { stack }
import ./focus { next_focus }
import ./spark { Spark }
import ./splash { Splash, age_splash, splash_between }
import ./vector { Side }

pub type Ascent {
  pub readonly course: Course,
  pub readonly climb: Climb,
  pub readonly exposure: Exposure = Exposure(),
  pub readonly flashes: List<Flash> = [],
  // The latest one, for as long as a flash lasts.
  pub readonly splash: Splash? = none,
  // The greatest height that either foot has reached, in any try.
  highest_foot: F64 = 0.0,
  // Unlike the climb's own count of ticks, this runs on after its end.
  pub readonly clock: Int = 0,
  // The height that the camera is looking at.
  pub readonly focus: F64 = 0.0,
}
  // A storm has a jar, and none of the five towers does.
  claim (@climb.jar is not none) == (@course is :storm(_))
  // The picture shows every failed try, up to 900 of them.
  claim min(@exposure.snaps_shown(), 900) == min(@climb.snaps, 900)
  // For the last 15 ticks of the dark, the camera is on the gap where the arc will be struck.
  claim if 0 < @climb.spark.dark_ticks <= 15 {
    @climb.spark.tower.is_highest_gap_passed(@focus, @climb.spark.highest)
  }

// This and `tick` can reach no clock, dice or window, so the same blowing gives the same climb.
pub fn Ascent.new(course: Course) -> Ascent uses nothing {
  claim result.course == course
  claim if course is :storm(_) { result.climb.jar == 1800 }

  Ascent { course, climb: stack(course.floors(), jar: course.starting_jar()) }
}

pub fn Ascent.floors_passed(self) -> Int { @climb.floors_passed() }

// The first floor is entered at once, and each of the others when a foot goes above its gap.
pub fn Ascent.floors_entered(self) -> Int {
  min(1 + @climb.floor_tops.count(top => top < @highest_foot), @climb.floor_tops.size)
}

pub fn Ascent.summary(self) -> Text {
  if @course is :tower(_) { return @climb.summary() }
  "{@floors_passed()} of {@climb.floor_tops.size} floors, {@climb.summary()}"
}

pub fn Ascent.tick(edit self, blowing: Side?) -> List<Event> uses nothing {
  // A panic or an endless loop here would freeze the game, and would satisfy every other claim.
  claim never panics except [count_overflowed]
  claim terminates

  // The arc lives just one tick for each of the game's.
  claim Spark.tick.calls.size == if old @climb.has_ended() { 0 } else { 1 }
  claim @course == old @course

  // Only a firefly fills the jar that the player sees.
  claim if (old @climb.jar) is some(had) and @climb.jar is some(has) and has > had {
    @climb.caught_count() > old @climb.caught_count()
  }

  // Not even a snap takes back any of the charge that the player sees.
  claim @climb.charge >= old @climb.charge

  // Nothing else moves or replaces it, so its rules hold for the arc that the player sees.
  spec before = old @climb.spark
  claim if old @climb.has_ended() {
    identical(@climb.spark, before)
  } else {
    identical(@climb.spark, before.after_tick(@climb.breath))
  }

  // The camera stays on a snap for 20 ticks, and is level with both feet as a new arc is struck.
  claim if before.dark_ticks > 50 { identical(@focus, old @focus) }
  claim if not before.is_lit() and @climb.spark.is_lit() {
    @focus == @climb.spark.arc.left.height and @focus == @climb.spark.arc.right.height
  }

  raise(edit @clock)
  age_flashes(edit @flashes)
  age_splash(edit @splash)
  @focus = next_focus(@focus, @climb.spark)
  if @climb.has_ended() { return [] }

  jar_before = copy @climb.jar
  events = @climb.tick(blowing)
  if splash_between(jar_before, @climb) is some(splash) { @splash = splash }
  @highest_foot =
    max(@highest_foot, max(@climb.spark.arc.left.height, @climb.spark.arc.right.height))
  @exposure.record(@climb, events)
  for event in events { @flashes.push(Flash(event, @flashes)) }
  events
}

// Whether the climb has ended, and its last flash has died away.
pub fn Ascent.is_over(self) -> Bool { @climb.has_ended() and @flashes.is_empty() }
