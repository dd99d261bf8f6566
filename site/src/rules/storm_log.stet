// Each storm's best climb, and the storms that ended last.
import json { Json }
import ./ascent { Ascent }
import ./storm { StormNumber }

const most_listed = 5

// Both figures come from one climb.
pub data Score { floors: Int, charge: Int }
pub Score is Json

fn Score.beats(self, other: Score) -> Bool {
  @floors > other.floors or (@floors == other.floors and @charge > other.charge)
}

pub fn Score.words(self) -> Text { "{@floors.with_noun("floor", "floors")}, {@charge} kV" }

pub type StormLog { best: Map<Int, Score> = Map(), latest: List<StormNumber> = [] }
pub StormLog is Json

pub fn StormLog.new() -> StormLog { StormLog {} }

pub fn StormLog.best_for(self, number: StormNumber) -> Score? { @best.get(number) }

// The storms for the title's list, with the newest first.
pub fn StormLog.listed(self) -> List<(StormNumber, Score)> {
  @latest.filter_map(number => @best_for(number).map(best => (number, best)))
}

// Returns whether the climb is a new best. This takes the whole ascent, so that a caller can't pair
// a score with some other storm.
pub fn StormLog.add(edit self, ascent: Ascent) -> Bool {
  // A tower's climb, or one that hasn't ended, counts for nothing.
  claim if ascent.course is :tower(_) or not ascent.climb.has_ended() {
    not result and identical(self, old self)
  }

  spec score = Score { floors: ascent.floors_passed(), charge: ascent.climb.charge }
  claim if ascent.course is :storm(number) and ascent.climb.has_ended() {
    @follows(old self, number, score, result)
  }

  // No storm's best is ever lost or given fewer floors, and only the storm that ended can change.
  claim every other: StormNumber {
    if (old @best_for(other)) is some(had) {
      @best_for(other) is some(has) and has.floors >= had.floors
    }
  }

  claim every other: StormNumber {
    if ascent.course != :storm(other) { @best_for(other) == old @best_for(other) }
  }

  :storm(number) = ascent.course else return false
  if not ascent.climb.has_ended() { return false }
  @add_score(number, Score { floors: ascent.floors_passed(), charge: ascent.climb.charge })
}

// What README.md says of the log, once a storm has ended with `score`.
spec fn StormLog.follows(
  self,
  before: StormLog,
  number: StormNumber,
  score: Score,
  is_new: Bool,
) -> Bool {
  had = before.best.get(number)
  is_better = if had is some(best) {
    (score.floors, score.charge) > (best.floors, best.charge)
  } else {
    true
  }

  order = [number] + before.latest.filter(other => other != number)
  is_new == is_better
    and @best.get(number) == (if is_better { some(score) } else { had })
    and @latest == order[..min(order.size, 5)]
}

fn StormLog.add_score(edit self, number: StormNumber, score: Score) -> Bool {
  @latest.retain(other => other != number)
  @latest.insert(0, number)
  @latest.truncate(most_listed)
  if @best_for(number) is some(best) and not score.beats(best) { return false }
  @best[number] = score
  true
}
