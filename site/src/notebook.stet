// The player's best for each tower and each storm, which the browser keeps.
import json { Json }
import storage
import ./rules/ascent { Ascent }
import ./rules/honors { Honors, earned_by }
import ./rules/levels { Level }
import ./rules/storm_log { StormLog }

data Notebook { best: Map<Text, Honors> = Map() }
Notebook is Json

fn Notebook.best_for(self, level: Level) -> Honors { @best.get(level.name) else Honors {} }

// This takes the whole ascent, so that a caller can't pair a climb with some other tower.
fn Notebook.add(edit self, ascent: Ascent) {
  claim if ascent.course is :tower(level) {
    @best_for(level) == earned_by(ascent.climb).joined(old @best_for(level))
  }

  // So a storm changes none of them.
  claim every other: Level {
    if ascent.course != :tower(other) { @best_for(other) == old @best_for(other) }
  }

  :tower(level) = ascent.course else return
  @best[level.name] = earned_by(ascent.climb).joined(@best_for(level))
}

live saved = storage.slot("climbing-spark", Notebook {})

pub fn best(level: Level) -> Honors { @saved.value.best_for(level) }

// Storms have a slot of their own, so a tab that still has the game from before them can't drop
// them.
live saved_storms = storage.slot("climbing-spark-storms", StormLog())
pub live storms = @saved_storms.value

// Whether the storm that ended last in this tab was a new best.
pub var is_new_best = false

pub fn note(ascent: Ascent) {
  match ascent.course {
    :tower(_) => @saved.change(it => it.add(ascent))
    :storm(_) => @is_new_best = @saved_storms.change(it => it.add(ascent))
  }
}
