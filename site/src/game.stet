// The game that's on the screen, and the clock that drives it.
import router
import ./controls
import ./notebook
import ./presses
import ./rules/ascent { Ascent }
import ./rules/course { Course }
import ./rules/levels { Level }
import ./rules/pace { Pace }
import ./rules/routes { route_breath }
import ./rules/storm { last_storm }
import ./sound

// Behind the title, the towers climb themselves.
pub type Phase = title | climbing | paused | finished

pub var phase = Phase.title
pub var ascent = Ascent(:tower(Level.cellar))
pub var climbs_started = 0
var pace = Pace()

pub fn start(course: Course) {
  sound.wake()
  @climbs_started += 1
  @ascent = Ascent(course)
  enter(:climbing)
  match course {
    :storm(number) => router.replace("/?storm={number}")
    :tower(_) => if storm_in_address() is not none { router.replace("/") }
  }
}

pub fn start_over() { start(copy @ascent.course) }

pub fn start_random_storm() { start(:storm(1 + Random.below(last_storm))) }

// Anyone can write an address, so this may not be a number.
pub fn storm_in_address() -> Text? { router.query("storm") }

pub fn show_title() {
  @ascent = Ascent(:tower(Level.cellar))
  enter(:title)
}

pub fn pause() {
  if @phase == :climbing { enter(:paused) }
}

pub fn resume() {
  if @phase == :paused { enter(:climbing) }
}

fn enter(next: Phase) {
  // Only a climb's ticks change the hum, so it would drone on through a pause or a menu.
  claim sound.hush called

  // A key that's let go in a dialog or in another window is never reported, so none stays held.
  controls.release_all()
  presses.forget_all()
  sound.hush()
  @phase = next
}

task pause_when_left {
  loop {
    await Window.wait_for(["blur", "visibilitychange"])
    pause()
  }
}

// Plays the ticks that fit in a frame.
pub fn advance(seconds: F64) {
  for _ in 0..@pace.ticks_for_frame(seconds) {
    if @phase == :title { demonstrate() } else if @phase == :climbing { play() }
  }
}

fn demonstrate() {
  :tower(level) = copy @ascent.course else panic("the title shows only towers")
  _ = @ascent.tick(route_breath(level, @ascent.climb.ticks))
  if @ascent.is_over() { @ascent = Ascent(:tower(level.next() else Level.cellar)) }
}

fn play() {
  events = @ascent.tick(controls.blowing)
  for event in events { sound.announce(event) }
  if @ascent.climb.is_lost() { sound.hush() } else { sound.hum(@ascent.climb.spark) }
  if events.has(:finished) or events.has(:guttered) { notebook.note(@ascent) }
  if @ascent.is_over() { enter(:finished) }
}
