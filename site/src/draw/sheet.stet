// Where everything goes on the photograph. A tower is too tall for one sheet, so it's cut into
// panels, which are read from the bottom left to the top right. A pixel is one of the tower's
// units.
import ../rules/ascent { Ascent }
import ../rules/tower { half_width }
import ../rules/vector { Vector }
import ./camera { Camera }
import ./caption { Caption }
import ./machine { headroom }
import ./masonry { ground }

pub const panel_width = 2.0 * half_width
pub const margin = 56.0
const gutter = 20.0

pub data Sheet { width: F64, height: F64, panel_count: Int, panel_height: F64, caption: Caption }

pub fn Sheet.new(ascent: Ascent, wires_top: F64) -> Sheet {
  whole_height = print_top(ascent, wires_top) - ground

  // It takes the fewest panels that make it wider than it's tall, but no more than it has floors.
  enough = (whole_height / panel_width).sqrt().ceil().to_int_clamped()
  panel_count = min(enough, ascent.floors_entered())
  panel_height = (whole_height / F64(panel_count)).ceil()
  width = panel_left(panel_count) - gutter + margin
  caption = Caption(ascent, width)
  height = 2.0 * margin + panel_height + caption.height
  Sheet { width, height, panel_count, panel_height, caption }
}

// The height at which the last panel stops, if its wires end at `wires_top`.
fn print_top(ascent: Ascent, wires_top: F64) -> F64 {
  claim ascent.exposure.fits_under(result)

  max(wires_top + headroom, ascent.exposure.top)
}

pub fn panel_left(panel: Int) -> F64 { margin + F64(panel) * (panel_width + gutter) }

// Puts a panel's stretch of the tower in its place on the sheet.
pub fn Sheet.camera(self, panel: Int) -> Camera {
  (across, up) = (panel_left(panel) + half_width, margin + @caption.height)
  Camera {
    width: @width,
    height: @height,
    focus: ground + F64(panel) * @panel_height,
    anchor: Vector(across / @width, up / @height),
    scale: 1.0,
  }
}
