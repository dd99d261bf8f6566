// The Leyden jar that feeds a storm's coil. It's measured in ticks of burning.
import ./fixtures { ticks_per_second }

pub const brim = 1800

const ticks_per_kilovolt = 20
const spill_ticks = 120

// A snap never spills these, so there's always a little left to strike the arc again.
const dregs = 60

pub type Jar = Int where 0 <= it <= brim

pub fn drained(jar: Jar) -> Jar { max(jar - 1, 0) }

pub fn refilled(jar: Jar, kilovolts: Int) -> Jar {
  require kilovolts >= 0

  if kilovolts > (brim - jar) / ticks_per_kilovolt { return brim }
  jar + kilovolts * ticks_per_kilovolt
}

pub fn spilled(jar: Jar) -> Jar { max(jar - spill_ticks, min(jar, dregs)) }

pub fn seconds_in(jar: Jar) -> Int {
  // It's rounded up, so it reads 0 only when it's empty.
  claim 60 * (result - 1) < jar <= 60 * result

  jar.ceil_div(ticks_per_second)
}

pub fn is_low(jar: Jar) -> Bool { jar <= 300 }
