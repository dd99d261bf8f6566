// The photographic plate beside the tower, on which the picture builds up during the climb.
import browser
import ./draw/camera { Camera }
import ./draw/ink { Pen }
import ./draw/masonry { ground }
import ./draw/print { headroom }
import ./draw/traces { draw_exposure, draw_star, draw_trace }
import ./draw/wires { draw_wires }
import ./game
import ./rules/tower { half_width }
import ./rules/vector { Vector }

const plate_height = 1000.0

// The plate only adds what's new. So it's replaced whenever some of the picture is taken away.
pub view Plate() {
  live attempt = "{game.climbs_started} {game.ascent.exposure.restarts}"

  <canvas
    id="plate"
    key={@attempt}
    role="img"
    aria-label="The picture so far"
    on.mount={await expose(element)}
  ></canvas>
}

fn expose(canvas: HTMLCanvasElement) {
  pen = canvas.get_context("2d") else return
  begin(canvas, pen)
  loop {
    (traces, catches) = (game.ascent.exposure.traces.size, game.ascent.exposure.catches.size)
    _ = await Window.next_frame()
    exposure = game.ascent.exposure
    for i in traces..exposure.traces.size { draw_trace(pen, exposure.traces[i], 1.0) }
    for i in catches..exposure.catches.size { draw_star(pen, exposure.catches[i]) }
  }
}

fn begin(canvas: HTMLCanvasElement, pen: Pen) {
  tower = game.ascent.climb.spark.tower
  scale = plate_height / (tower.top() + headroom - ground)
  width = (2.0 * half_width * scale).round()
  camera = Camera { width, height: plate_height, focus: ground, anchor: Vector(0.5, 0.0), scale }
  canvas.width = width
  canvas.height = plate_height
  pen.fill_style = "#07060f"
  pen.fill_rect(0, 0, width, plate_height)
  camera.aim(pen)
  draw_wires(pen, camera, tower)
  pen.global_composite_operation = :lighter
  draw_exposure(pen, camera, game.ascent.exposure)
}
