// The plate's picture builds up off the screen, where even its faintest lines are wide enough to
// register. It's on a strip of film that's wound past a gate, which has the part that shows.
import browser
import ../rules/ascent { Ascent }
import ../rules/exposure { Exposure }
import ../rules/tower { half_width }
import ../rules/vector { Vector }
import ./camera { Camera }
import ./ink { Pen }
import ./machine { headroom }
import ./masonry { ground }
import ./scaling { draw_scaled, rows_needed }
import ./traces { draw_exposure, draw_star, draw_trace, unexposed_color }
import ./wires { draw_wires }

const gate_height = 1000.0

// The plate shows the whole of a tower, but only this much of a storm, which is about five floors.
const storm_view = 4200.0

// What the film gains when a loop outgrows it. It's then drawn afresh, so this is enough for once.
const loop_room = 200.0

// What a strip is drawn for: the height at its top, its pixels to each of the tower's units, and
// the rows that the plate has on the screen.
data Format { top: F64, scale: F64, screen_rows: Int }

fn Format.new(ascent: Ascent, screen_rows: Int) -> Format {
  top = film_top_for(ascent)
  view = if ascent.course is :storm(_) { storm_view } else { top - ground }
  Format { top, scale: gate_height / view, screen_rows }
}

fn film_top_for(ascent: Ascent) -> F64 {
  claim ascent.exposure.fits_under(result)

  (usual, needed) = (ascent.climb.spark.tower.top() + headroom, ascent.exposure.top)
  if needed <= usual { usual } else { max(usual + loop_room, needed) }
}

// The top row of the part of the strip that has `height` in its middle, or as near as its ends
// allow.
fn Format.first_row(self, height: F64) -> F64 {
  last = (@top - ground) * @scale - gate_height
  max(min((@top - height) * @scale - gate_height / 2.0, last), 0.0).round()
}

// All that decides what the plate shows, so it's painted only when this changes.
data Shot { format: Format, first_row: F64, trace_count: Int, catch_count: Int }

pub type Film { strip: HTMLCanvasElement, gate: HTMLCanvasElement, last_shot: Shot? = none }

pub fn Film.new() -> Film {
  gate = document.create_element("canvas")
  gate.height = gate_height
  Film { strip: document.create_element("canvas"), gate }
}

// Brings the plate up to date. `is_calm` has it follow the arc a floor at a time.
pub fn Film.show(edit self, plate: HTMLCanvasElement, ascent: Ascent, is_calm: Bool) {
  format = Format(ascent, rows_needed(@gate, F64(plate.client_height)))
  shot = Shot {
    format,
    first_row: format.first_row(if is_calm { floor_base(ascent) } else { ascent.focus }),
    trace_count: ascent.exposure.traces.size,
    catch_count: ascent.exposure.catches.size,
  }

  if @last_shot == shot { return }
  pen = @strip.get_context("2d") else return
  if @last_shot is some(last) and last.format == format {
    add_light(pen, ascent.exposure, last)
  } else {
    draw_afresh(pen, ascent, format)
    @gate.width = @strip.width
  }

  @gate.get_context("2d")?.draw_image(@strip, 0, -shot.first_row)
  draw_scaled(plate, @gate, format.screen_rows)
  @last_shot = shot
}

// The next showing starts afresh.
pub fn Film.put_away(edit self) { @last_shot = none }

// The arc never goes back below this.
fn floor_base(ascent: Ascent) -> F64 {
  ascent.climb.floor_tops[..ascent.floors_passed()].last() else 0.0
}

fn add_light(pen: Pen, exposure: Exposure, since: Shot) {
  for i in since.trace_count..exposure.traces.size { draw_trace(pen, exposure.traces[i], 1.0) }
  for i in since.catch_count..exposure.catches.size { draw_star(pen, exposure.catches[i]) }
}

fn draw_afresh(pen: Pen, ascent: Ascent, format: Format) {
  width = (2.0 * half_width * format.scale).round()

  // What can never show again is left off, so a restart costs no more on a high floor.
  height = format.first_row(min(floor_base(ascent), ascent.focus)) + gate_height
  pen.canvas.width = width
  pen.canvas.height = height
  pen.fill_style = unexposed_color
  pen.fill_rect(0, 0, width, height)
  camera = Camera {
    width,
    height,
    focus: format.top,
    anchor: Vector(0.5, 1.0),
    scale: format.scale,
  }

  camera.aim(pen)

  // A wire that's thinner than one of the screen's pixels would hardly show.
  least_width = gate_height / F64(format.screen_rows) / format.scale
  draw_wires(pen, camera, ascent.climb.spark.tower, least_width: least_width)
  pen.global_composite_operation = :lighter
  draw_exposure(pen, camera, ascent.exposure)
}
