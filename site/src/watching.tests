// Plays a tower both on the page and in a twin of its game, which says where on the canvas to look.
import test_tabs { BoundingBox, BrowserTab, TestColor, css, wait }
import ./playing { start, start_storm, tiny_window }
import ./rules/ascent { Ascent }
import ./rules/levels { Level }
import ./rules/path { Segment }
import ./rules/pilot { pass_floors, step_ticks }
import ./rules/routes { route_breath }
import ./rules/spark { Spark }
import ./rules/storm { StormNumber }
import ./rules/vector { Side, Vector }

pub type Watch {
  pub readonly tab: BrowserTab,
  pub readonly twin: Ascent,
  blowing: Side? = none,
  frame_ticks: Int = 5,
  // The pilot's breaths, once it has been asked for them.
  flight: List<Side?> = [],
  window: Vector = Vector(640.0, 385.0),
}

pub fn Watch.new(level: Level) -> Watch { Watch { tab: start(level), twin: Ascent(:tower(level)) } }

pub fn watch_storm(number: StormNumber) -> Watch {
  Watch { tab: start_storm(number), twin: Ascent(:storm(number)) }
}

pub fn Watch.spark(self) -> read Spark { @twin.climb.spark }

pub fn Watch.blow(edit self, side: Side?) {
  if side == @blowing { return }
  if @blowing is some(held) { @tab.key_up(held.name) }
  if side is some(next) { @tab.key_down(next.name) }
  @blowing = side
}

pub fn Watch.play_frame(edit self) {
  wait(time_of(@twin.clock + @frame_ticks) - time_of(@twin.clock))
  for _ in 0..@frame_ticks { _ = @twin.tick(@blowing) }
}

fn time_of(tick: Int) -> Duration { Duration.from_ms((1000 * tick).ceil_div(60)) }

pub fn Watch.play_until(edit self, is_done: fn(Spark) -> Bool) {
  while not is_done(@spark()) { @play_frame() }
}

pub fn Watch.blow_until(edit self, side: Side?, tick: Int) {
  @blow(side)
  while @twin.clock < tick { @play_frame() }
}

pub fn Watch.follow_route_until(edit self, tick: Int) {
  :tower(level) = copy @twin.course else panic("only a tower has a route")
  while @twin.clock < tick {
    @blow(route_breath(level, @twin.clock))
    @play_frame()
  }
}

// Plays as the pilot would have from the start.
pub fn Watch.fly_until(edit self, is_done: fn(Ascent) -> Bool) {
  if @flight.is_empty() {
    var rehearsal = Ascent(@twin.course).climb
    @flight = pass_floors(edit rehearsal, @twin.course.floors()) else panic("the pilot snaps")
  }

  while not is_done(@twin) {
    @blow(@flight[@twin.clock / step_ticks])
    @play_frame()
  }
}

// Plays the frame that's already due. After that, each frame is one tick.
pub fn Watch.show_every_tick(edit self) {
  @tab.set_frame_rate(60)
  @play_frame()
  @frame_ticks = 1
}

pub fn Watch.resize(edit self, width: Int, height: Int) {
  @tab.resize(width, height)
  @window = Vector(F64(width), F64(height))
}

pub fn Watch.look_away(edit self) { @resize(tiny_window.0, tiny_window.1) }

// The window's shorter side shows 770 of the tower, with the camera's height 30% of the way up.
pub fn Watch.pixel_of(self, place: Vector) -> Vector {
  scale = min(@window.x, @window.y) / 770.0
  Vector(0.5 * @window.x + place.x * scale, 0.7 * @window.y - (place.y - @twin.focus) * scale)
}

pub fn Watch.is_in_view(self, place: Vector) -> Bool {
  pixel = @pixel_of(place)
  0.0 < pixel.x < @window.x
    and 0.0 < pixel.y < @window.y
    and not @is_covered(Segment { from: place, to: place })
}

pub fn Watch.color_at(self, place: Vector) -> TestColor {
  pixel = @pixel_of(place)
  @tab.color_at(css("#stage"), pixel.x, pixel.y)
}

// Whether the hint or the gauges lie over any of the box round a line.
pub fn Watch.is_covered(self, line: Segment) -> Bool {
  (from, to) = (@pixel_of(line.from), @pixel_of(line.to))
  box = BoundingBox {
    x: min(from.x, to.x),
    y: min(from.y, to.y),
    width: (to.x - from.x).abs() + 1.0,
    height: (to.y - from.y).abs() + 1.0,
  }

  @tab.bounding_boxes(css(".hud, .showing")).any(panel => panel.overlaps(box))
}

pub fn is_white_hot(color: TestColor) -> Bool { min(color.r, min(color.g, color.b)) > 235 }

pub fn brightness(color: TestColor) -> Int { color.r + color.g + color.b }

// Whether something at this place is plainly brighter than the wall that's `away` from it.
pub fn Watch.stands_out(self, place: Vector, away: Vector) -> Bool {
  brightness(@color_at(place)) > brightness(@color_at(place + away)) + 100
}
