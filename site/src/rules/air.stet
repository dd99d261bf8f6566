// The air remembers where the arc has been. Warm air conducts, and cold air hardly does.
import ./counting { count_overflowed, raise }
import ./tower { half_width }
import ./vector { Vector }

// A unit of cold air resists this many times as much as a unit of the arc's own channel.
const cold_resistance = 16.0

// How long air takes to cool, once the arc has left it.
pub const cooling_ticks = 150

const cell_size = 12.0
const columns = (2.0 * half_width / cell_size).to_int_clamped() + 1

// This is far above any tower, and only keeps a cell's number from overflowing.
const last_row = 10_000_000

// Each cell of a grid holds the tick at which it will be cold, so cooling takes no work.
pub type Air { now: Int = 0, cold_at: List<Int> = [] }
  claim @now >= 0 and every tick in @cold_at { tick >= 0 }

pub fn Air.new() -> Air { Air {} }

// Lets a tick go by, in which the arc burns along `points`.
pub fn Air.burn(edit self, points: [Vector]) {
  raise(edit @now)
  cold_at = @now.checked_add(cooling_ticks) else count_overflowed()
  for i in 1..points.size {
    (from, to) = (points[i - 1], points[i])
    count = sample_count(from, to)
    for step in 0..count {
      cell = cell_of(sample(from, to, step, count))
      if cell >= @cold_at.size { @cold_at.grow_by(cell + 1 - @cold_at.size, 0) }
      @cold_at[cell] = cold_at
    }
  }
}

// This is 1 in the arc's channel, and falls to 0 as the air cools.
fn Air.warmth_at(self, point: Vector) -> F64 {
  cold_at = @cold_at.get(cell_of(point)) else return 0.0
  F64(max(cold_at - @now, 0)) / F64(cooling_ticks)
}

pub fn Air.resistance_between(self, from: Vector, to: Vector) -> F64 {
  count = sample_count(from, to)
  var warmth = 0.0
  for step in 0..count { warmth += @warmth_at(sample(from, to, step, count)) }
  from.distance_to(to) * (cold_resistance - (cold_resistance - 1.0) * warmth / F64(count))
}

pub fn Air.resistance(self, points: [Vector]) -> F64 {
  var total = 0.0
  for i in 1..points.size { total += @resistance_between(points[i - 1], points[i]) }
  total
}

// A line is cut into pieces of half a cell or less, and the middle of each piece stands for it.
fn sample_count(from: Vector, to: Vector) -> Int {
  (2.0 * from.distance_to(to) / cell_size).ceil().to_int_clamped(1)
}

fn sample(from: Vector, to: Vector, step: Int, count: Int) -> Vector {
  from.toward(to, (F64(step) + 0.5) / F64(count))
}

fn cell_of(point: Vector) -> Int {
  column = ((point.x + half_width) / cell_size).to_int_clamped(0, columns - 1)
  (point.y / cell_size).to_int_clamped(0, last_row) * columns + column
}
