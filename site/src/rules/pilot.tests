// A good player, for tests. It knows where to blow on each kind of floor, wherever that stands.
import ./ascent { Ascent }
import ./climb { Climb }
import ./floor { Floor }
import ./floors
import ./storm { StormNumber, storm_floors }
import ./vector { Side }

// It changes its breath only this often, which is one frame of a page test.
pub const step_ticks = 5

// It blows while the higher foot is between these heights on the floor.
data Puff { from: F64, to: F64, side: Side }

fn left(from: F64, to: F64) -> Puff { Puff { from, to, side: :left } }
fn right(from: F64, to: F64) -> Puff { Puff { from, to, side: :right } }

// By a post or a fan, the slightest bend makes a difference, so some floors have several plans.
const plans: List<(Floor, List<List<Puff>>)> = [
  (floors.vase, [[right(270, 380)]]),
  (floors.slalom, [[right(80, 220), left(480, 600)]]),
  (floors.throne, [[right(240, 370)]]),
  (floors.throat, [[right(150, 220), left(420, 510)]]),
  (floors.belly, [[right(300, 410)]]),
  (floors.chasm, [[right(100, 200), left(430, 520)]]),
  (floors.detour, [[right(140, 180), right(320, 450)]]),
  (floors.dead_end, [[right(130, 200), right(330, 440)]]),
  (floors.breeze, [[right(160, 190)], [right(170, 200)]]),
  (floors.gale, [[right(150, 200), right(290, 410)]]),
  (floors.crosswinds, [[left(190, 250), left(620, 710)], [left(210, 260), left(640, 720)]]),
  (floors.post, [[right(310, 360)], [right(390, 430)], [right(380, 450)]]),
  (floors.cabinet, [[right(200, 310)]]),
  (floors.funnel, [[left(110, 290)]]),
  (floors.lure, [[right(160, 280), right(530, 640)]]),
  (floors.lyre, [[right(140, 240), right(300, 390), right(470, 590)]]),
  (floors.island, [[right(130, 200), right(400, 490)]]),
  (floors.flue, [[right(470, 560)]]),
  (floors.louvers, [[right(480, 560)]]),
  (
    floors.alembic,
    [[right(520, 600), right(690, 790)], [right(250, 300), right(520, 600), right(690, 790)]],
  ),
]

pub fn known_kinds() -> List<Floor> { plans.map(((kind, _)) => kind) }

pub fn is_of_kind(floor: Floor, kind: Floor) -> Bool {
  floor.hinted("") == kind or floor.hinted("") == kind.mirrored()
}

// Plays the floor that begins at `base`, by the plan that earns the most without a snap. It gives
// the breath for each step, or none if they all snap.
pub fn pass_floor(edit climb: Climb, floor: Floor, base: F64) -> List<Side?>? {
  (kind, choices) = plans.first_where(((known, _)) => is_of_kind(floor, known)) else return none
  var best: (Climb, List<Side?>)? = none
  for plan in choices {
    var rehearsal = copy climb, breaths = List<Side?>()
    while rehearsal.spark.highest < base + floor.height
        and rehearsal.snaps == climb.snaps
        and not rehearsal.has_ended() {
      height = max(rehearsal.spark.arc.left.height, rehearsal.spark.arc.right.height) - base
      planned = plan.first_where(puff => puff.from <= height < puff.to)?.side
      side = if floor.hinted("") == kind { planned } else { planned?.opposite() }
      for _ in 0..step_ticks { _ = rehearsal.tick(side) }
      breaths.push(side)
    }

    to_beat = if best is some((other, _)) { other.charge } else { -1 }
    if rehearsal.snaps == climb.snaps and rehearsal.charge > to_beat { best = (rehearsal, breaths) }
  }

  (passed, route) = try best
  climb = passed
  route
}

// The breaths that take a new climb up its floors with no snap, or none if the pilot can't.
pub fn pass_floors(edit climb: Climb, plan: [Floor]) -> List<Side?>? {
  var breaths = List<Side?>(), base = 0.0
  for floor in plan {
    breaths.append(try pass_floor(edit climb, floor, base))
    base += floor.height
  }

  breaths
}

// The pilot's way up a storm, in the letters of routes.stet, with one for each step.
// test/frames.mjs asks for this.
pub fn flight_letters(number: StormNumber) -> Text {
  var climb = Ascent(:storm(number)).climb
  breaths = pass_floors(edit climb, storm_floors(number)) else panic("the pilot snaps")
  breaths.map(side => if side == :left { "L" } else if side == :right { "R" } else { "." }).join("")
}
