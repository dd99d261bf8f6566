// What the gauge shows of the latest change to a storm's jar.
import ./climb { Climb }
import ./counting { raise }
import ./flash { flash_ticks }
import ./jar { Jar, drained }

// The ticks that a catch has put in the jar, or that a snap has spilled, which are negative.
pub data Splash { ticks: Int, age: Int = 0 }

// What a tick has done to the jar, apart from draining it.
pub fn splash_between(jar_before: Jar?, climb: Climb) -> Splash? {
  (before, after) = (try jar_before, try climb.jar)
  ticks = after - (if climb.spark.is_lit() { drained(before) } else { before })
  if ticks == 0 { none } else { Splash { ticks } }
}

// A splash lasts as long as a flash.
pub fn age_splash(edit latest: Splash?) {
  if edit latest is some(splash) { raise(edit splash.age) }
  if latest?.age == flash_ticks { latest = none }
}
