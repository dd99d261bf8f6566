// Which part of the tower is on the screen.
import browser
import ../rules/vector { Vector }

// At least this much of the tower shows, across and up.
const least_view = 770.0

// `width` and `height` are the canvas's, in pixels. The height `focus` on the center line is drawn
// at `anchor`, which is a share of the way across the canvas and up it.
pub data Camera { width: F64, height: F64, focus: F64, anchor: Vector, scale: F64 }

pub fn Camera.following(canvas: HTMLCanvasElement, focus: F64, anchor: Vector) -> Camera {
  (width, height) = (F64(canvas.width), F64(canvas.height))
  Camera { width, height, focus, anchor, scale: min(width, height) / least_view }
}

pub fn Camera.bottom(self) -> F64 { @focus - @anchor.y * @height / @scale }
pub fn Camera.top(self) -> F64 { @bottom() + @height / @scale }

// How far from the center line the screen's further edge is.
pub fn Camera.edge(self) -> F64 { @width * max(@anchor.x, 1.0 - @anchor.x) / @scale }

pub fn Camera.sees(self, height: F64, margin: F64 = 60.0) -> Bool {
  @bottom() - margin <= height <= @top() + margin
}

pub fn Camera.pixel_of(self, point: Vector) -> Vector {
  Vector(@width * @anchor.x + point.x * @scale, (@top() - point.y) * @scale)
}

// From here on, the pen works in the tower's units, with y pointing up.
pub fn Camera.aim(self, pen: CanvasRenderingContext2D) {
  origin = @pixel_of(Vector {})
  pen.set_transform(@scale, 0, 0, -@scale, origin.x, origin.y)
  pen.line_cap = :round
  pen.line_join = :round
}
