// The air remembers where the arc has been. Warm air conducts, and cold air hardly does.
import ./counting { count_overflowed, raise }
import ./tower { half_width }
import ./vector { Vector }

// A unit of cold air resists this many times as much as a unit of the arc's own channel.
const cold_resistance = 16.0

// How long air takes to cool, once the arc has left it.
pub const cooling_ticks = 150

const cell_size = 12.0
const columns = (2.0 * half_width / cell_size).to_int_clamped() + 1

// This is far above any tower, and only keeps a cell's number from overflowing.
const last_row = 10_000_000

type Cell = Int where 0 <= it < (last_row + 1) * columns

// Each cell of a grid holds the tick at which it will be cold, so cooling takes no work.
pub type Air { now: Int = 0, cold_at: List<Int> = [] }
  claim @now >= 0 and every tick in @cold_at { tick >= 0 }

pub fn Air.new() -> Air { Air {} }

// Lets a tick go by, in which the arc burns along `points`.
pub fn Air.burn(edit self, points: [Vector]) {
  raise(edit @now)
  cold_at = @now.checked_add(cooling_ticks) else count_overflowed()
  for i in 1..points.size {
    for (cell, _) in cells_along(points[i - 1], points[i]) {
      if cell >= @cold_at.size { @cold_at.grow_by(cell + 1 - @cold_at.size, 0) }
      @cold_at[cell] = cold_at
    }
  }
}

// This is 1 in the arc's channel, and falls to 0 as the air cools.
fn Air.warmth_of(self, cell: Cell) -> F64 {
  cold_at = @cold_at.get(cell) else return 0.0
  F64(max(cold_at - @now, 0)) / F64(cooling_ticks)
}

pub fn Air.resistance_between(self, from: Vector, to: Vector) -> F64 {
  var warmth = 0.0
  for (cell, share) in cells_along(from, to) { warmth += @warmth_of(cell) * share }
  from.distance_to(to) * (cold_resistance - (cold_resistance - 1.0) * warmth)
}

pub fn Air.resistance(self, points: [Vector]) -> F64 {
  var total = 0.0
  for i in 1..points.size { total += @resistance_between(points[i - 1], points[i]) }
  total
}

// Each cell that a line passes through, with the share of the line that's in it. Even a corner
// counts, since a little cold air can outweigh all that a shortcut saves.
fn cells_along(from: Vector, to: Vector) -> List<(Cell, F64)> {
  across = crossings(from.x + half_width, to.x + half_width)
  cuts = ([0.0] + across + crossings(from.y, to.y) + [1.0]).sorted()
  List.filled_by(cuts.size - 1, i => {
    (cell_of(from.toward(to, (cuts[i] + cuts[i + 1]) / 2.0)), cuts[i + 1] - cuts[i])
  })
}

// The shares of the way from one coordinate to another at which there's an edge of a cell.
fn crossings(from: F64, to: F64) -> List<F64> {
  first = (min(from, to) / cell_size).floor().to_int_clamped(0, last_row) + 1
  end = (max(from, to) / cell_size).ceil().to_int_clamped(0, last_row)
  var shares = List<F64>()
  for edge in first..end { shares.push((F64(edge) * cell_size - from) / (to - from)) }
  shares
}

fn cell_of(point: Vector) -> Cell {
  column = ((point.x + half_width) / cell_size).to_int_clamped(0, columns - 1)
  (point.y / cell_size).to_int_clamped(0, last_row) * columns + column
}
