// The player's best for each tower, which the browser keeps.
import json { Json }
import storage
import ./rules/honors { Honors }
import ./rules/levels { Level }

data Notebook { best: Map<Text, Honors> = Map() }
Notebook is Json

live saved = storage.slot("climbing-spark", Notebook {})

pub fn best(level: Level) -> Honors { @saved.value.best.get(level.name) else Honors {} }

pub fn note(level: Level, earned: Honors) {
  @saved.change(it => it.best[level.name] = earned.joined(it.best.get(level.name) else Honors {}))
}
