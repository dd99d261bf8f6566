// The coil that the wires rise from, and the globes that they end in.
import browser
import ../rules/vector { Side, Vector }
import ./ink { Pen, block, circle, direction, disc, line }
import ./masonry { ground }

// The room that a picture leaves above the top gap, for the globes.
pub const headroom = 130.0

pub fn draw_coil(pen: Pen, strain: F64) {
  for side in Side.all {
    foot = Vector(side.sign * 72.0, ground + 62.0)
    line(
      pen,
      [foot + Vector(0.0, 60.0), Vector(side.sign * 20.0, -22.0), Vector(side.sign * 20.0, 0.0)],
      "#5d5468",
      5.0,
    )
    block(pen, foot, 46.0, 58.0, "#3a1d12")
    for turn in 0..9 {
      block(pen, foot + Vector(0.0, 3.0 + 6.0 * F64(turn)), 52.0, 4.0, "#a85a30")
    }

    block(pen, foot + Vector(0.0, 57.0), 62.0, 7.0, "#b78d48")
  }

  block(pen, Vector(0.0, ground), 250.0, 58.0, "#35231a")
  block(pen, Vector(0.0, ground + 55.0), 266.0, 8.0, "#8a6a38")

  // The needle shows how hard the coil is working.
  dial = Vector(0.0, ground + 27.0)
  disc(pen, dial, 22.0, "#b78d48")
  disc(pen, dial, 18.0, "#e8dcbc")
  line(pen, [dial, dial + direction(3.6 - 4.0 * strain) * 15.0], "#8e1c1c", 2.0)
  disc(pen, dial, 3.0, "#35231a")
}

pub fn draw_globes(pen: Pen, top: F64) {
  for side in Side.all {
    center = Vector(side.sign * 40.0, top + 34.0)
    brass = pen.create_radial_gradient(center.x - 9.0, center.y + 10.0, 2, center.x, center.y, 30)
    brass.add_color_stop(0, "#fff0c4")
    brass.add_color_stop(0.4, "#c79a4c")
    brass.add_color_stop(1, "#4a3417")
    line(pen, [Vector(side.sign * 20.0, top), center], "#8a6a38", 6.0)
    circle(pen, center, 26.0)
    pen.fill_style = brass
    pen.fill()
  }
}
