// The Leyden jar that feeds a storm's coil. It's measured in ticks of burning.
import ./pace { ticks_per_second }

pub const brim = 1800

const ticks_per_kilovolt = 20
const spill_ticks = 120

// A snap never spills these, so there's always a little left to strike the arc again.
const dregs = 60

pub type Jar = Int where 0 <= it <= brim

// The order matters. A catch in the tick that drains the last drop still saves the storm, and a
// snap spills from what the catch has added.
pub fn ticked(jar: Jar, is_alight: Bool, kilovolts: Int, has_snapped: Bool) -> Jar {
  require kilovolts >= 0

  burnt = if is_alight { drained(jar) } else { jar }
  filled = refilled(burnt, kilovolts)
  if has_snapped { spilled(filled) } else { filled }
}

pub fn drained(jar: Jar) -> Jar { max(jar - 1, 0) }

fn refilled(jar: Jar, kilovolts: Int) -> Jar {
  require kilovolts >= 0

  if kilovolts > (brim - jar) / ticks_per_kilovolt { return brim }
  jar + kilovolts * ticks_per_kilovolt
}

fn spilled(jar: Jar) -> Jar { max(jar - spill_ticks, min(jar, dregs)) }

pub fn seconds_in(jar: Jar) -> Int {
  // It's rounded up, so it reads 0 only when it's empty.
  claim 60 * (result - 1) < jar <= 60 * result

  jar.ceil_div(ticks_per_second)
}

pub fn is_low(jar: Jar) -> Bool { jar <= 300 }
