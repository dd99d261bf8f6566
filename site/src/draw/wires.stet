// The two wires: copper on the left, and silver on the right.
import browser
import ../rules/drift { lean }
import ../rules/spark { Spark }
import ../rules/tower { Tower }
import ../rules/vector { Side, Vector }
import ../rules/wire { Wire }
import ./camera { Camera }
import ./ink { Pen, disc, glow, line, outline, stroke }

table metal(side: Side) -> (Str, Str) {
  :left  => ("#a85a30", "#ffc79a")
  :right => ("#74829c", "#e6eeff")
}

pub fn draw_wires(pen: Pen, camera: Camera, tower: Tower, least_width: F64 = 0.0) {
  for side in Side.all {
    for branch in tower.electrode(side).branches {
      draw_wire(pen, camera, branch.wire, side, max(4.0, least_width))
      if not branch.rejoins {
        disc(pen, branch.wire.at(branch.wire.top()), 6.0, metal(side).1)
      }
    }

    draw_wire(pen, camera, tower.electrode(side).trunk, side, max(5.5, least_width))
  }
}

fn draw_wire(pen: Pen, camera: Camera, wire: Wire, side: Side, width: F64) {
  (body, shine) = metal(side)
  outline(pen, wire.points.filter(point => camera.sees(point.y)))
  stroke(pen, "#05040a99", width + 4.0)
  stroke(pen, body, width)
  stroke(pen, shine, width / 4.5)
}

// Each narrow gap is held by a pair of insulators, whose lamps light once it has been passed.
pub fn draw_gaps(pen: Pen, camera: Camera, floor_tops: [F64], highest: F64) {
  for gap in ([0.0] + floor_tops).filter(height => camera.sees(height)) {
    for side in Side.all { draw_insulator(pen, gap, side, gap <= highest) }
  }
}

fn draw_insulator(pen: Pen, height: F64, side: Side, is_lit: Bool) {
  lamp = Vector(side.sign * 78.0, height)
  line(pen, [Vector(side.sign * 22.0, height), lamp], "#4a4152", 7.0)
  for x in [34.0, 45.0, 56.0] {
    rib = Vector(side.sign * x, height)
    line(pen, [rib - Vector(0.0, x / 5.0), rib + Vector(0.0, x / 5.0)], "#a39aa6", 6.5)
  }

  disc(pen, lamp, 10.0, "#6f5630")
  if is_lit { glow(pen, lamp, 44.0, 195.0, 0.7) }
  disc(pen, lamp, 7.0, if is_lit { "#d5f6ff" } else { "#1a1722" })
}

// An arrow at each fork ahead lights up while the arc leans the way that takes it.
pub fn draw_fork_arrows(pen: Pen, spark: Spark) {
  leaning = lean(spark.points())
  for side in Side.all {
    for branch in spark.tower.electrode(side).branches {
      if branch.wire.bottom() <= spark.arc.foot(side).height { continue }
      way = Vector(branch.toward.sign, 0.0)
      middle = branch.wire.at(branch.wire.bottom()) + way * 26.0
      is_chosen = leaning == branch.toward
      if is_chosen { glow(pen, middle, 36.0, 195.0, 0.7) }
      for tip in [middle, middle + way * 9.0] {
        back = tip - way * 8.0
        arrow = [back + Vector(0.0, 8.0), tip, back - Vector(0.0, 8.0)]
        line(pen, arrow, if is_chosen { "#fff" } else { "#8d86a3" }, 2.5)
      }
    }
  }
}
