// Which part of the tower is on the screen.
import browser
import ../rules/vector { Vector }

// At least this much of the tower shows, across and up.
const least_view = 770.0

// The height that the camera follows is this far up the screen.
const focus_share = 0.3

// `width` and `height` are the canvas's, in pixels.
pub data Camera { width: F64, height: F64, focus: F64 }

pub fn Camera.scale(self) -> F64 { min(@width, @height) / least_view }
pub fn Camera.bottom(self) -> F64 { @focus - focus_share * @height / @scale() }
pub fn Camera.top(self) -> F64 { @bottom() + @height / @scale() }

// How far from the center line the screen's edges are.
pub fn Camera.edge(self) -> F64 { @width / 2.0 / @scale() }

pub fn Camera.sees(self, height: F64, margin: F64 = 60.0) -> Bool {
  @bottom() - margin <= height <= @top() + margin
}

pub fn Camera.pixel_of(self, point: Vector) -> Vector {
  Vector(@width / 2.0 + point.x * @scale(), (@top() - point.y) * @scale())
}

// From here on, the pen works in the tower's units, with y pointing up.
pub fn Camera.aim(self, pen: CanvasRenderingContext2D) {
  origin = @pixel_of(Vector {})
  pen.set_transform(@scale(), 0, 0, -@scale(), origin.x, origin.y)
  pen.line_cap = :round
  pen.line_join = :round
}
