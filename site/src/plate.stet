// The photographic plate beside the tower, on which the picture builds up during the climb.
import browser
import ./draw/camera { Camera }
import ./draw/ink { Pen }
import ./draw/machine { headroom }
import ./draw/masonry { ground }
import ./draw/scaling { draw_scaled, rows_needed }
import ./draw/traces { draw_exposure, draw_star, draw_trace, unexposed_color }
import ./draw/wires { draw_wires }
import ./game
import ./rules/ascent { Ascent }
import ./rules/tower { half_width }
import ./rules/vector { Vector }
import ./stage { wants_calm }

const plate_height = 1000.0

// The plate shows the whole of a tower, but only this much of a storm, which is about five floors.
const storm_view = 4200.0

// What the film gains when a loop outgrows it. It's then drawn afresh, so this is enough for once.
const loop_room = 200.0

// The plate only adds what's new. So it's replaced whenever some of the picture is taken away.
pub view Plate() {
  live attempt = "{game.climbs_started} {game.ascent.exposure.restarts}"

  <canvas
    id="plate"
    key={@attempt}
    role="img"
    aria-label="The picture so far"
    on.mount={await expose(element)}
  ></canvas>
}

// The picture builds up off the screen, where even its faintest lines are wide enough to register.
// It's on a `film` that's wound past a `gate`, which has the part that shows.
fn expose(canvas: HTMLCanvasElement) {
  (film, gate) = (document.create_element("canvas"), document.create_element("canvas"))
  pen = film.get_context("2d") else return
  gate_pen = gate.get_context("2d") else return
  gate.height = plate_height
  var rows_shown = 0, row_shown = 0.0, top_shown = 0.0, has_grown = false
  loop {
    // A narrow window hides the plate.
    while canvas.client_height == 0 {
      rows_shown = 0
      _ = await Window.next_frame()
    }

    rows = rows_needed(gate, F64(canvas.client_height))
    is_outdated = rows != rows_shown or film_top() != top_shown
    if is_outdated {
      gate.width = (2.0 * half_width * scale()).round()
      begin(film, pen, F64(gate.width), rows)
    }

    row = first_row(if wants_calm() { floor_base() } else { game.ascent.focus })
    if is_outdated or row != row_shown or has_grown {
      gate_pen.draw_image(film, 0, -row)
      draw_scaled(canvas, gate, rows)
    }

    rows_shown = rows
    row_shown = row
    top_shown = film_top()
    (traces, catches) = (game.ascent.exposure.traces.size, game.ascent.exposure.catches.size)
    _ = await Window.next_frame()
    exposure = game.ascent.exposure
    for i in traces..exposure.traces.size { draw_trace(pen, exposure.traces[i], 1.0) }
    for i in catches..exposure.catches.size { draw_star(pen, exposure.catches[i]) }
    has_grown = exposure.traces.size > traces or exposure.catches.size > catches
  }
}

fn film_top() -> F64 { film_top_for(game.ascent) }

fn film_top_for(ascent: Ascent) -> F64 {
  claim ascent.exposure.fits_under(result)

  (usual, needed) = (ascent.climb.spark.tower.top() + headroom, ascent.exposure.top)
  if needed <= usual { usual } else { max(usual + loop_room, needed) }
}

fn scale() -> F64 {
  plate_height / (if game.ascent.course is :storm(_) { storm_view } else { film_top() - ground })
}

// The arc never goes back below this. For less motion, the plate follows it, a floor at a time.
fn floor_base() -> F64 {
  game.ascent.climb.floor_tops[..game.ascent.floors_passed()].last() else 0.0
}

// The top row of the part of the film that has `height` in its middle, or as near as its ends
// allow.
fn first_row(height: F64) -> F64 {
  last = (film_top() - ground) * scale() - plate_height
  max(min((film_top() - height) * scale() - plate_height / 2.0, last), 0.0).round()
}

fn begin(film: HTMLCanvasElement, pen: Pen, width: F64, rows_shown: Int) {
  // What can never show again is left off, so a restart costs no more on a high floor.
  height = first_row(min(floor_base(), game.ascent.focus)) + plate_height
  camera = Camera { width, height, focus: film_top(), anchor: Vector(0.5, 1.0), scale: scale() }
  film.width = width
  film.height = height
  pen.fill_style = unexposed_color
  pen.fill_rect(0, 0, width, height)
  camera.aim(pen)

  // A wire that's thinner than one of the screen's pixels would hardly show.
  least_width = plate_height / F64(rows_shown) / camera.scale
  draw_wires(pen, camera, game.ascent.climb.spark.tower, least_width: least_width)
  pen.global_composite_operation = :lighter
  draw_exposure(pen, camera, game.ascent.exposure)
}
