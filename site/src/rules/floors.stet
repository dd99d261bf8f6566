// The floors that towers are built from. In each, the first thing to do is on the right. A loop can
// catch a worker up to about 120 beyond a wire, and a queen up to about 60.
import ./firefly { Firefly }
import ./fixtures { Fan }
import ./floor { Bend, Floor, Fork }
import ./path { Segment }
import ./vector { Side, Vector }

fn bend(height: F64, left: F64, right: F64) -> Bend { Bend { height, left, right } }
fn worker(x: F64, y: F64) -> Firefly { Firefly { home: Vector(x, y) } }
fn queen(x: F64, y: F64) -> Firefly { Firefly { home: Vector(x, y), kind: :queen } }
fn fan(height: F64, toward: Side) -> Fan { Fan { height, toward } }
fn glass(from: Vector, to: Vector) -> Segment { Segment { from, to } }

pub const vase = Floor {
  height: 640,
  bends: [bend(220, -85, 85), bend(480, -80, 90)],
  fireflies: [worker(130, 400), worker(145, 455)],
}

pub const slalom = Floor {
  height: 860,
  bends: [bend(220, -20, 150), bend(640, -155, 20)],
  fireflies: [
    worker(200, 250), worker(205, 305), worker(-195, 630), worker(-225, 670), worker(-185, 705),
  ],
}

pub const throne = Floor {
  height: 660,
  bends: [bend(170, -130, 40), bend(440, -60, 115)],
  fireflies: [queen(145, 440)],
}

// The wires are so close that any loop soon shorts itself out.
pub const throat = Floor {
  height: 700,
  bends: [bend(170, 0, 85), bend(350, -45, 50), bend(540, -95, -5)],
  fireflies: [worker(140, 240), worker(125, 290), worker(-150, 550), worker(-175, 585)],
}

// The wires are so far apart that there's little reach to spare.
pub const belly = Floor {
  height: 820,
  bends: [bend(330, -190, 185), bend(480, -180, 195)],
  fireflies: [worker(205, 470), worker(200, 530), worker(165, 580)],
}

// The trunks part further than any arc can reach, so the inner branch is the only way up.
pub const chasm = Floor {
  height: 920,
  bends: [bend(200, -80, 80), bend(540, -335, 300)],
  forks: [Fork { side: :left, from: 210, through: [Vector(90, 540)], to: 860 }],
  fireflies: [worker(30, 590), worker(10, 640)],
}

pub const detour = Floor {
  height: 860,
  bends: [bend(180, -90, 60), bend(460, -30, 90), bend(700, -80, 60)],
  forks: [Fork { side: :right, from: 190, through: [Vector(235, 420), Vector(240, 520)], to: 760 }],
  fireflies: [worker(275, 500), worker(280, 555), worker(250, 600)],
}

pub const dead_end = Floor {
  height: 820,
  bends: [bend(180, -80, 70), bend(420, -40, 80), bend(660, -80, 50)],
  forks: [Fork { side: :right, from: 190, through: [Vector(215, 440)] }],
  fireflies: [queen(220, 490)],
}

pub const breeze = Floor {
  height: 700,
  bends: [bend(200, -110, 50), bend(480, -70, 90)],
  fans: [fan(330, :right)],
  fireflies: [worker(205, 400), worker(215, 445)],
}

// Two fans together will snap an arc, unless the player blows against them.
pub const gale = Floor {
  height: 860,
  bends: [bend(200, -95, 95), bend(660, -110, 80)],
  fans: [fan(320, :left), fan(470, :left)],
  fireflies: [worker(-170, 420), queen(-145, 560)],
}

pub const crosswinds = Floor {
  height: 980,
  bends: [bend(220, -60, 120), bend(500, -130, 60), bend(780, -60, 120)],
  fans: [fan(240, :right), fan(500, :left), fan(760, :right)],
  fireflies: [worker(235, 330), worker(-190, 580), worker(-225, 640), worker(-95, 915)],
}

pub const post = Floor {
  height: 840,
  bends: [bend(200, -66, 66), bend(380, -66, 66), bend(620, -115, 115)],
  baffles: [glass(Vector(0, 270), Vector(0, 300))],
  fireflies: [worker(120, 440)],
}

pub const cabinet = Floor {
  height: 720,
  bends: [bend(200, -100, 65), bend(520, -95, 70)],
  baffles: [glass(Vector(125, 260), Vector(350, 290)), glass(Vector(115, 460), Vector(350, 490))],
  fireflies: [worker(130, 360), worker(165, 385), worker(140, 415)],
}

pub const funnel = Floor {
  height: 820,
  bends: [bend(200, -85, 85), bend(620, -75, 75)],
  fans: [fan(400, :right)],
  baffles: [glass(Vector(300, 400), Vector(125, 570)), glass(Vector(-300, 400), Vector(-125, 570))],
  fireflies: [queen(135, 460), worker(-130, 250)],
}

// The six floors from here on are found only in storms.

// The fan leans the arc on to a dead end, unless the player blows against it.
pub const lure = Floor {
  height: 880,
  bends: [bend(200, -70, 80), bend(440, -80, 45), bend(690, -60, 95)],
  forks: [Fork { side: :left, from: 230, through: [Vector(-205, 450)] }],
  fans: [fan(230, :left)],
  fireflies: [worker(-225, 480), worker(135, 660), worker(155, 695), worker(140, 730)],
}

// Each trunk has an outer branch. One leads to three workers, and the other to a queen in a draft.
pub const lyre = Floor {
  height: 900,
  bends: [bend(180, -70, 70), bend(470, -55, 55), bend(740, -75, 75)],
  forks: [
    Fork { side: :right, from: 190, through: [Vector(190, 430), Vector(150, 600)], to: 800 },
    Fork { side: :left, from: 190, through: [Vector(-190, 430), Vector(-150, 600)], to: 800 },
  ],
  fans: [fan(640, :left)],
  fireflies: [worker(225, 455), worker(235, 490), worker(210, 520), queen(-200, 660)],
}

// Glass lies across the way, and the inner branch goes round it.
pub const island = Floor {
  height: 940,
  bends: [bend(190, -70, 80), bend(500, -150, 195), bend(760, -70, 90)],
  forks: [Fork { side: :left, from: 200, through: [Vector(60, 440), Vector(60, 560)], to: 800 }],
  baffles: [glass(Vector(-70, 500), Vector(-20, 500))],
  fireflies: [worker(240, 520), worker(235, 570), worker(200, 615)],
}

// The fan presses the arc against a long pane, and the fireflies wait just over its top.
pub const flue = Floor {
  height: 840,
  bends: [bend(190, -80, 60), bend(450, -90, 55), bend(660, -70, 80)],
  fans: [fan(330, :right)],
  baffles: [glass(Vector(125, 190), Vector(125, 460))],
  fireflies: [worker(130, 585), worker(155, 615), worker(135, 645)],
}

// A fan blows the arc in under each of two shelves, and a queen hovers in the lull between them.
pub const louvers = Floor {
  height: 1000,
  bends: [bend(220, -60, 85), bend(480, -75, 75), bend(760, -90, 60)],
  fans: [fan(250, :right), fan(720, :left)],
  baffles: [glass(Vector(150, 440), Vector(340, 360)), glass(Vector(-135, 820), Vector(-340, 740))],
  fireflies: [worker(195, 295), worker(190, 335), queen(110, 590)],
}

// A fan helps the arc off a post, and a late branch then swings out to a queen.
pub const alembic = Floor {
  height: 1060,
  bends: [bend(200, -66, 66), bend(380, -66, 66), bend(600, -90, 70), bend(820, -20, 80)],
  forks: [Fork { side: :right, from: 600, through: [Vector(185, 800)], to: 980 }],
  fans: [fan(290, :left)],
  baffles: [glass(Vector(0, 270), Vector(0, 300))],
  fireflies: [worker(-135, 345), queen(195, 860)],
}

pub const storm_kinds: List<Floor> = [lure, lyre, island, flue, louvers, alembic]
