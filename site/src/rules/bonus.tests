// The bonus for a clean floor.
import ./climb { Climb, catch_at_once }
import ./floor { Bend, Floor, stack }
import ./levels { Level }
import ./samples { ladder }
import ./vector { Side }

// What happened in a stretch of a climb. Each payment is a tick, and the kV that it added.
data Diary { payments: List<(Int, Int)> = [], passes: List<Int> = [], snaps: List<Int> = [] }

fn play_until(edit climb: Climb, last_tick: Int, blowing: fn(Int) -> Side?) -> Diary {
  var diary = Diary {}
  while climb.ticks < last_tick and not climb.has_ended() {
    (charge, highest) = (copy climb.charge, copy climb.spark.highest)
    events = climb.tick(blowing(climb.ticks))
    if climb.charge != charge { diary.payments.push((climb.ticks, climb.charge - charge)) }
    if events.any(event => event is :snapped(_)) { diary.snaps.push(climb.ticks) }
    for top in climb.floor_tops {
      if highest < top <= climb.spark.highest { diary.passes.push(climb.ticks) }
    }
  }

  diary
}

test "each of the first tower's floors pays as it's passed, and so does the top one" {
  var climb = stack(Level.cellar.floors())
  expect play_until(edit climb, 3000, _ => none).payments
    == [(468, 20), (1096, 20), (1620, 20), (2101, 20)]
  expect climb.is_finished() and climb.summary() == "80 kV, 0 of 12 fireflies, 0 snaps"
}

test "a snap spoils its own floor, and none of those above it" {
  var climb = stack(Level.cellar.floors())
  diary = play_until(edit climb, 3000, tick => if tick < 279 { Side.right } else { none })
  expect diary.snaps == [279] and diary.passes == [817, 1445, 1969, 2450]
  expect diary.payments == [(238, 10), (264, 20), (1445, 20), (1969, 20), (2450, 20)]
  expect climb.charge == 90
}

test "a restart at a gap neither pays for its floor again nor takes the bonus back" {
  var climb = stack(Level.stair.floors())
  expect play_until(edit climb, 2000, _ => none)
    == Diary { payments: [(628, 20)], passes: [628], snaps: [1031, 1506, 1981] }
  expect climb.charge == 20
}

// An arc that's blown right from the start snaps in tick 145, just as it reaches this floor's gap.
const brink = Floor { height: 179, bends: [Bend { height: 89.5, left: -85, right: 85 }] }

fn blow_to_brink(tick: Int) -> Side? {
  if tick < 145 { Side.right } else { none }
}

test "a snap in the tick that passes a floor spoils that floor, and not the next" {
  var climb = stack([brink, brink])
  expect play_until(edit climb, 215, blow_to_brink) == Diary { passes: [145], snaps: [145] }
  expect climb.spark.is_lit() and climb.spark.arc.height() == 179.0
  diary = play_until(edit climb, 1000, blow_to_brink)
  expect diary == Diary { payments: [(climb.ticks, 20)], passes: [climb.ticks] }
  expect climb.is_finished()
}

test "a snap at the very top spoils the top floor, though the new arc finishes the climb" {
  var climb = stack([Floor { height: 177, bends: [Bend { height: 90, left: -87, right: 87 }] }])
  expect play_until(edit climb, 1000, _ => Side.right) == Diary { passes: [144], snaps: [144] }
  expect climb.is_finished() and climb.ticks == 214
}

fn climb_with_floors(tops: [F64]) -> Climb {
  Climb(ladder([(0.0, 170.0), (700.0, 170.0)]), [], floor_tops: tops)
}

test "a bonus isn't multiplied by a chain, and doesn't start, extend or end one" {
  (ticks_after_floor, second_catch) = each((10, 20), (30, 10))
  var rehearsal = climb_with_floors([])
  _ = play_until(edit rehearsal, 96, _ => Side.right)

  var climb = climb_with_floors([rehearsal.spark.highest])
  _ = play_until(edit climb, 55, _ => Side.right)
  catch_at_once(edit climb, :worker)
  expect (climb.ticks, climb.charge) == (56, 10)
  expect play_until(edit climb, 95 + ticks_after_floor, _ => Side.right).payments == [(96, 20)]
  catch_at_once(edit climb, :worker)
  expect climb.charge == 10 + 20 + second_catch
}

test "a bonus puts nothing in the jar, even in the tick that empties it" {
  (jar, left, charge) = each((1000, 532, 20), (468, 0, 20), (467, 0, 0))
  var climb = stack(Level.cellar.floors(), jar: jar)
  _ = play_until(edit climb, 468, _ => none)
  expect (climb.jar, climb.charge, climb.is_lost()) == (left, charge, left == 0)
}

// The ticks in which floors should pay, worked out afterward from when they were passed.
fn clean_passes(diary: Diary) -> List<Int> {
  var clean = List<Int>(), began = 0
  for passed in diary.passes {
    if not diary.snaps.any(snap => began < snap < passed or snap == passed) { clean.push(passed) }
    began = passed
  }

  clean
}

// Some of these floors are so low that a tick passes several, or passes one just as the arc snaps.
test "whatever the floors and the blowing, just the clean floors pay" (
  heights: List<u8>,
  puffs: List<Side?>,
) {
  set_time_limit(5m)
  var tops = List<F64>()
  for height in heights {
    tops.push((tops.last() else 140.0) + 0.25 + F64(height).powi(2) / 1000.0)
  }

  var climb = climb_with_floors(tops)
  diary = play_until(edit climb, 600, tick => puffs.get(tick / 150) else none)
  paid = diary.payments.flat_map(((tick, charge)) => List.filled(charge / 20, tick))
  expect paid == clean_passes(diary) and climb.charge == 20 * paid.size
}

test "of the floors that one tick passes, an earlier snap spoils the lowest, and its own all" {
  var climb = Climb(stack([brink, brink]).spark.tower, [], floor_tops: [178.9, 179.0])
  expect play_until(edit climb, 145, blow_to_brink) == Diary { passes: [145, 145], snaps: [145] }

  climb = climb_with_floors([400.0, 400.001])
  diary = play_until(edit climb, 1000, tick => if tick < 150 { Side.right } else { none })
  tick = diary.passes[0]
  expect diary.snaps.size == 1 and diary.passes == [tick, tick] and diary.payments == [(tick, 20)]
}
