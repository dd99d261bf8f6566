// An event for as long as it shows, and the wording and the place of any score that it has.
import ./climb { Event, clean_bonus }
import ./counting { raise }
import ./vector { Vector }

// How long an event's flash lasts.
pub const flash_ticks = 100

// The room that a score needs, from top to bottom.
const score_height = 30.0

// `lift` is how far a score has been raised, to keep it off the others.
pub data Flash { event: Event, age: Int = 0, lift: F64 = 0.0 }

// Scores all rise at one speed, so one that starts clear of those that are showing stays clear.
pub fn Flash.new(event: Event, showing: [Flash]) -> Flash {
  flash = Flash { event }
  start = flash.score_place() else return flash
  var height = start.y
  in_line = showing.filter_map(shown => {
    place = try shown.score_place()
    room = (shown.score_width() + flash.score_width()) / 2.0
    if (place.x - start.x).abs() < room { place.y } else { none }
  })

  for other in in_line.sorted() {
    if (other - height).abs() < score_height { height = other + score_height }
  }

  Flash { ..flash, lift: height - start.y }
}

pub fn age_flashes(edit flashes: List<Flash>) {
  for edit flash in flashes { raise(edit flash.age) }
  flashes.retain(flash => flash.age < flash_ticks)
}

// Where the score of a catch or a clean floor is printed. It floats up as it fades.
pub fn Flash.score_place(self) -> Vector? {
  source = match @event {
    :caught(prize) => prize.place
    :passed_clean(gap) => Vector(0.0, gap)
    else => return none
  }

  source + Vector(0.0, 14.0 + @lift + 0.7 * F64(@age))
}

pub fn Flash.score_words(self) -> Text? {
  match @event {
    :caught(prize) => "+{prize.charge()}"
    :passed_clean(_) => "Clean +{clean_bonus}"
    else => none
  }
}

// The room that a score needs, from side to side.
pub fn Flash.score_width(self) -> F64 {
  if @event is :passed_clean(_) { 150.0 } else { 80.0 }
}
