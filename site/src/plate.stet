// The photographic plate beside the tower, on which the picture builds up during the climb.
import browser
import ./draw/camera { Camera }
import ./draw/ink { Pen }
import ./draw/masonry { ground }
import ./draw/print { headroom }
import ./draw/scaling { draw_scaled, rows_needed }
import ./draw/traces { draw_exposure, draw_star, draw_trace }
import ./draw/wires { draw_wires }
import ./game
import ./rules/tower { half_width }
import ./rules/vector { Vector }

const plate_height = 1000.0

// The plate only adds what's new. So it's replaced whenever some of the picture is taken away.
pub view Plate() {
  live attempt = "{game.climbs_started} {game.ascent.exposure.restarts}"

  <canvas
    id="plate"
    key={@attempt}
    role="img"
    aria-label="The picture so far"
    on.mount={await expose(element)}
  ></canvas>
}

// The picture builds up off the screen, where even its faintest lines are wide enough to register.
fn expose(canvas: HTMLCanvasElement) {
  picture = document.create_element("canvas")
  picture.height = plate_height
  pen = picture.get_context("2d") else return
  var rows_shown = 0, has_grown = false
  loop {
    // A narrow window hides the plate.
    while canvas.client_height == 0 {
      rows_shown = 0
      _ = await Window.next_frame()
    }

    rows = rows_needed(picture, F64(canvas.client_height))
    if rows != rows_shown { begin(picture, pen, rows) }
    if rows != rows_shown or has_grown { draw_scaled(canvas, picture, rows) }
    rows_shown = rows
    (traces, catches) = (game.ascent.exposure.traces.size, game.ascent.exposure.catches.size)
    _ = await Window.next_frame()
    exposure = game.ascent.exposure
    for i in traces..exposure.traces.size { draw_trace(pen, exposure.traces[i], 1.0) }
    for i in catches..exposure.catches.size { draw_star(pen, exposure.catches[i]) }
    has_grown = exposure.traces.size > traces or exposure.catches.size > catches
  }
}

fn begin(canvas: HTMLCanvasElement, pen: Pen, rows_shown: Int) {
  tower = game.ascent.climb.spark.tower
  scale = plate_height / (tower.top() + headroom - ground)
  width = (2.0 * half_width * scale).round()
  camera = Camera { width, height: plate_height, focus: ground, anchor: Vector(0.5, 0.0), scale }
  canvas.width = width
  pen.fill_style = "#07060f"
  pen.fill_rect(0, 0, width, plate_height)
  camera.aim(pen)

  // A wire that's thinner than one of the screen's pixels would hardly show.
  draw_wires(pen, camera, tower, least_width: plate_height / F64(rows_shown) / scale)
  pen.global_composite_operation = :lighter
  draw_exposure(pen, camera, game.ascent.exposure)
}
