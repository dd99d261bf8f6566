// What a player chooses to climb: one of the five towers, or a storm.
import ./floor { Floor }
import ./jar { Jar, brim }
import ./levels { Level }
import ./storm { StormNumber, storm_floors }

pub type Course = tower(Level) | storm(StormNumber)

pub fn Course.floors(self) -> List<Floor> {
  match self {
    :tower(level) => level.floors()
    :storm(number) => storm_floors(number)
  }
}

pub fn Course.starting_jar(self) -> Jar? {
  if self is :storm(_) { brim } else { none }
}

pub fn Course.heading(self) -> Text {
  match self {
    :tower(level) => "{level.numeral} · {level.title}"
    :storm(number) => "Storm {number}"
  }
}

// This is for a file's name.
pub fn Course.name(self) -> Text {
  match self {
    :tower(level) => level.name
    :storm(number) => "storm-{number}"
  }
}
