// What a camera with its shutter open sees of a climb.
import ./climb { Catch, Climb, Event }
import ./counting { raise }
import ./path { Line }

// The arc leaves a trace this often.
pub const trace_ticks = 3

// A climb can snap any number of times, so only this many traces of failed tries are kept.
const most_ghosts = 900

// The room that a picture leaves above a trace, and above the middle of a star.
const trace_room = 20.0
const star_room = 95.0

// Most traces are of the arc burning, and the others are of its last moment on a path.
pub type Cause = burn | jump | snap

pub data Trace { points: Line, tick: Int, cause: Cause = :burn }

pub type Exposure {
  // The way up so far, in order.
  pub readonly traces: List<Trace> = [],
  // The tries that ended in a snap, which show faintly.
  pub readonly ghosts: List<Trace> = [],
  pub readonly catches: List<Catch> = [],
  pub readonly restarts: Int = 0,
  // How high a picture has to go, to show all of that.
  pub readonly top: F64 = 0.0,
}
  claim @ghosts.size <= most_ghosts
  claim @fits_under(@top)

pub fn Exposure.new() -> Exposure { Exposure {} }

// Each failed try ends in a snap, so this is how many of them the picture shows.
pub spec fn Exposure.snaps_shown(self) -> Int { snaps_in(@traces) + snaps_in(@ghosts) }

spec fn snaps_in(traces: [Trace]) -> Int { traces.count(trace => trace.cause == :snap) }

// Whether a picture that stops at `top` shows all of the light, with a little dark above it. A
// trace's ink spreads less than 10 from its line, and a queen's star glows for 84.
//
// It says that nothing is over the top, and not that all is under it, because those differ for NaN.
// That the arc's points are never NaN is only tested, so the prover would refuse `<= top`.
pub spec fn Exposure.fits_under(self, top: F64) -> Bool {
  (every trace in @traces { trace.fits_under(top) })
    and (every trace in @ghosts { trace.fits_under(top) })
    and (every prize in @catches { not (prize.place.y + 95.0 > top) })
}

spec fn Trace.fits_under(self, top: F64) -> Bool {
  every point in @points { not (point.y + 20.0 > top) }
}

// Adds the tick that has just been played.
pub fn Exposure.record(edit self, climb: Climb, events: [Event]) {
  claim min(@snaps_shown(), 900)
    == min(old @snaps_shown() + events.count(event => event is :snapped(_)), 900)

  tick = climb.ticks
  for i, event in events {
    invariant min(@snaps_shown(), 900)
      == min(old @snaps_shown() + events[..i].count(done => done is :snapped(_)), 900)

    match event {
      :caught(prize) => {
        @top = max(@top, prize.place.y + star_room)
        @catches.push(prize)
      }
      :jumped(points) => @add(Trace { points, tick, cause: :jump })
      :snapped(points) => @add(Trace { points, tick, cause: :snap })
      :struck => @abandon_above(climb.spark.arc.height())
      :passed_clean(_) | :finished | :guttered => {}
    }
  }

  if climb.spark.is_lit() and tick % trace_ticks == 0 {
    @add(Trace { points: climb.spark.points(), tick })
  }
}

fn Exposure.add(edit self, take trace: Trace) {
  var top = @top
  for point in trace.points { top = max(top, point.y + trace_room) }
  @top = top
  @traces.push(trace)
}

fn Exposure.abandon_above(edit self, height: F64) {
  claim min(@snaps_shown(), 900) == min(old @snaps_shown(), 900)

  raise(edit @restarts)
  @ghosts = thinned(@ghosts + @traces.filter(trace => trace.height() >= height))
  @traces.retain(trace => not (trace.height() >= height))
}

// When there's no room for all the ghosts, each try keeps its snap. The room that's left goes to
// the roundest ticks, as if the shutter opened half as often, and then half as often again.
fn thinned(ghosts: [Trace]) -> List<Trace> {
  claim result.size == min(ghosts.size, most_ghosts)
  claim snaps_in(result) == min(snaps_in(ghosts), most_ghosts)

  snaps = ghosts.filter(trace => trace.cause == :snap)
  if snaps.size >= most_ghosts { return snaps[..most_ghosts] }
  others =
    ghosts.filter(trace => trace.cause != :snap).sorted_by(trace => -trace.tick.trailing_zeros())
  others[..min(others.size, most_ghosts - snaps.size)] + snaps
}

pub fn Trace.height(self) -> F64 { min(@points[0].y, @points[@points.size - 1].y) }
