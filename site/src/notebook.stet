// The player's best for each tower, which the browser keeps.
import json { Json }
import storage
import ./rules/ascent { Ascent }
import ./rules/honors { Honors, earned_by }
import ./rules/levels { Level }

data Notebook { best: Map<Text, Honors> = Map() }
Notebook is Json

fn Notebook.best_for(self, level: Level) -> Honors { @best.get(level.name) else Honors {} }

// This takes the whole ascent, so that a caller can't pair a climb with some other tower.
fn Notebook.add(edit self, ascent: Ascent) {
  claim if ascent.course is :tower(level) {
    @best_for(level) == earned_by(ascent.climb).joined(old @best_for(level))
  }

  // So a storm changes none of them.
  claim every other: Level {
    if ascent.course != :tower(other) { @best_for(other) == old @best_for(other) }
  }

  :tower(level) = ascent.course else return
  @best[level.name] = earned_by(ascent.climb).joined(@best_for(level))
}

live saved = storage.slot("climbing-spark", Notebook {})

pub fn best(level: Level) -> Honors { @saved.value.best_for(level) }

pub fn note(ascent: Ascent) { @saved.change(it => it.add(ascent)) }
