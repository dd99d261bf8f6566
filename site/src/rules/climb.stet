// One climb of a tower: the arc, the player's breath, the fireflies, the score and any jar.
import ./counting { count_overflowed, raise }
import ./firefly { Firefly, Kind }
import ./jar { Jar, ticked }
import ./pace { ticks_per_second }
import ./path { Line }
import ./spark { Spark }
import ./tower { Tower }
import ./vector { Side, Vector }

// A breath takes a moment to build and to die away, so that a tap is a gentle puff.
const breath_change = 1.0 / 6.0

// A firefly that's caught this soon after the last one adds to a chain.
const chain_ticks = ticks_per_second

// What a floor pays, in kV, if it's climbed without a snap.
pub const clean_bonus = 20

// The second firefly of a chain is worth double, the third triple, and so on.
pub data Catch { place: Vector, kind: Kind, chain: Int }

pub fn Catch.charge(self) -> Int {
  claim result == worth(self)

  @chain.checked_mul(@kind.charge) else count_overflowed()
}

// What README.md says that a catch is worth.
spec fn worth(prize: Catch) -> Int {
  if prize.kind == :queen { 50 * prize.chain } else { 10 * prize.chain }
}

// Something for the page to show or play.
pub type Event =
  | caught(Catch)
  | passed_clean(gap: F64)
  | jumped(abandoned: Line)
  | snapped(Line)
  | struck
  | finished
  | guttered

spec fn catches_in(events: [Event]) -> [Catch] {
  events.flat_map(event => if event is :caught(prize) { [prize] } else { [] })
}

spec fn clean_gaps_in(events: [Event]) -> [F64] {
  events.flat_map(event => if event is :passed_clean(gap) { [gap] } else { [] })
}

pub type Climb {
  pub readonly spark: Spark,
  pub readonly fireflies: List<Firefly>,
  // The height of the gap at the top of each floor, as the floors were planned. Use this for
  // anything about floors, such as counting, paying or drawing them. Only a restart goes by
  // `Tower.gaps`, which says why.
  pub readonly floor_tops: List<F64>,
  pub readonly breath: F64 = 0.0,
  pub readonly ticks: Int = 0,
  pub readonly charge: Int = 0,
  pub readonly snaps: Int = 0,
  // Only a storm has one.
  pub readonly jar: Jar? = none,
  chain: Int = 0,
  last_catch_tick: Int = 0,
  // Whether the arc has snapped since the last floor was passed.
  is_spoiled: Bool = false,
}
  claim 0 <= @last_catch_tick <= @ticks
  claim @charge >= 0 and @chain >= 0
  // Nothing but a snap can spoil a floor.
  claim if @is_spoiled { @snaps > 0 }
  claim @snaps >= 0

pub fn Climb.new(
  tower: Tower,
  fireflies: [Firefly],
  floor_tops: [F64] = [],
  jar: Jar? = none,
) -> Climb {
  claim result.charge == 0 and result.chain == 0 and result.snaps == 0

  Climb { spark: Spark(tower), fireflies, floor_tops, jar }
}

pub fn Climb.is_finished(self) -> Bool {
  // It takes both feet to finish a tower, and an arc that snaps as it arrives hasn't.
  spec top = min(@spark.tower.left.trunk.top(), @spark.tower.right.trunk.top())
  claim result
    == (@spark.arc.left.height >= top and @spark.arc.right.height >= top and @spark.dark_ticks <= 0)

  @spark.arc.height() >= @spark.tower.top() and @spark.is_lit()
}

pub fn Climb.is_lost(self) -> Bool { @jar == 0 and not @is_finished() }

pub fn Climb.has_ended(self) -> Bool { @is_finished() or @is_lost() }

// Whether there's an arc to see and hear.
pub fn Climb.is_burning(self) -> Bool { @spark.is_lit() and not @is_lost() }

pub fn Climb.floors_passed(self) -> Int { @floor_tops.count(top => top <= @spark.highest) }

pub fn Climb.caught_count(self) -> Int { @fireflies.count(firefly => firefly.is_caught()) }

pub fn Climb.summary(self) -> Text {
  "{@charge} kV, {@caught_count()} of {@fireflies.size} fireflies, {@snaps.with_noun("snap", "snaps")}"
}

pub fn Climb.tick(edit self, blowing: Side?) -> List<Event> {
  // The arc changes only by its own rules.
  claim old @has_ended() or identical(@spark, (old @spark).after_tick(@breath))

  // Not even a snap sets a caught firefly free.
  claim @fireflies.size == old @fireflies.size
  claim every i, before in old @fireflies {
    if before.is_caught() { @fireflies[i].is_caught() }
  }

  // Each firefly that's caught is paid for once. Only that and a clean floor change the charge.
  spec catches = catches_in(result)
  spec paid = clean_gaps_in(result)
  claim catches.size == @caught_count() - old @caught_count()
  claim @charge == old @charge + catches.sum(worth) + 20 * paid.size

  // A floor pays exactly when it's passed clean.
  claim @keeps_floors(old self, paid)

  // A floor pays only as the arc first gets to its gap. No progress is ever lost, so it can't pay
  // twice, and no charge is, so a snap can't take its bonus back.
  claim every gap in paid { old @spark.highest < gap <= @spark.highest }
  claim paid.size <= @floors_passed() - old @floors_passed()
  claim identical(@floor_tops, old @floor_tops) and @spark.highest >= old @spark.highest
  claim @charge >= old @charge

  claim @keeps_chain(old self, catches)
  claim if old @is_finished() or old @jar == 0 {
    identical(self, old self)
  } else {
    @ticks == old @ticks + 1
  }

  // Every snap is counted and announced, and the top is announced just as it's reached.
  claim @snaps
    == old @snaps + (if old @spark.dark_ticks <= 0 and @spark.dark_ticks > 0 { 1 } else { 0 })
  claim result.count(event => event is :snapped(_)) == @snaps - old @snaps
  claim result.any(event => event is :finished) == (@is_finished() and not old @is_finished())

  // The jar changes only by the rules in README.md.
  claim (@jar is none) == (old @jar is none)
  claim if (old @jar) is some(before) and not old @has_ended() {
    @jar is some(after)
      and after == jar_after(before, @spark.is_lit(), catches.sum(worth), @snaps > old @snaps)
  }

  // A storm is lost exactly when its jar empties short of the top.
  claim result.any(event => event is :guttered)
    == (old @jar != 0 and @jar == 0 and not @is_finished())
  claim @is_lost() == (old @is_lost() or result.any(event => event is :guttered))

  // Only a firefly fills the jar, and neither a snap nor the dark can lose a storm.
  claim if (old @jar) is some(before) and @jar is some(after) and after > before {
    @caught_count() > old @caught_count()
  }

  claim if @is_lost() and not old @is_lost() { @spark.is_lit() and @snaps == old @snaps }

  if @has_ended() { return [] }
  (snaps_before, highest_before) = (copy @snaps, copy @spark.highest)
  raise(edit @ticks)
  var events = @move_arc(blowing)

  prizes = @catch_fireflies()
  earned = charge_of(prizes)
  raise(edit @charge, amount: earned)

  // Only fireflies fill the jar, so it's given just what they earned, and never a bonus.
  if edit @jar is some(jar) {
    jar = ticked(jar, @spark.is_lit(), earned, @snaps > snaps_before)
  }

  gaps = @pass_floors(highest_before)
  raise(edit @charge, amount: clean_bonus * gaps.size)

  events.append(payments(prizes, gaps))
  if @is_finished() { events.push(:finished) }
  if @is_lost() { events.push(:guttered) }

  // The claims read the payments back from the events.
  prove identical(catches_in(events), prizes) and identical(clean_gaps_in(events), gaps)
  events
}

// Blows on the arc for a tick, and gives any jump, snap or restart.
fn Climb.move_arc(edit self, blowing: Side?) -> List<Event> {
  @breath += ((blowing?.sign else 0.0) - @breath).clamp(-breath_change, breath_change)
  before = @spark.points()
  match @spark.tick(@breath) {
    :jumped => [:jumped(before)]
    :snapped => {
      raise(edit @snaps)
      @is_spoiled = true
      [:snapped(@spark.points())]
    }
    :struck => [:struck]
    :climbed | :waited => []
  }
}

fn charge_of(prizes: [Catch]) -> Int {
  claim result == prizes.sum(worth)

  var total = 0
  for prize in prizes { raise(edit total, amount: prize.charge()) }
  total
}

// An event for each thing that a tick has paid for.
fn payments(prizes: [Catch], gaps: [F64]) -> List<Event> {
  claim identical(catches_in(result), prizes) and identical(clean_gaps_in(result), gaps)
  claim result.count(event => event is :snapped(_)) == 0
  claim not result.any(event => event is :finished | :guttered)

  var events = List<Event>()
  for prize in prizes { events.push(:caught(prize)) }
  for gap in gaps { events.push(:passed_clean(gap)) }
  events
}

// What README.md says that a tick leaves in the jar.
spec fn jar_after(before: Int, is_alight: Bool, kilovolts: Int, has_snapped: Bool) -> Int {
  burnt = if is_alight { before - 1 } else { before }
  filled = min(burnt + 20 * kilovolts, 1800)
  if has_snapped and filled > 60 { filled - min(120, filled - 60) } else { filled }
}

// A chain goes on if its last catch was at most 60 ticks ago, and otherwise starts again from 1.
spec fn Climb.keeps_chain(self, before: Climb, catches: [Catch]) -> Bool {
  so_far = if @ticks - before.last_catch_tick <= 60 { before.chain } else { 0 }
  if catches.is_empty() {
    return @chain == before.chain and @last_catch_tick == before.last_catch_tick
  }

  (every i, prize in catches { prize.chain == so_far + i + 1 })
    and @chain == so_far + catches.size
    and @last_catch_tick == @ticks
}

// What README.md says of the floors that a tick passes. A snap in that tick spoils them all, and an
// earlier one spoils just the first. The floor above them starts clean.
spec fn Climb.keeps_floors(self, before: Climb, paid: [F64]) -> Bool {
  passed = before.floor_tops.filter(top => before.spark.highest < top <= @spark.highest)
  has_snapped = @snaps > before.snaps
  if passed.is_empty() {
    return paid.is_empty() and @is_spoiled == (before.is_spoiled or has_snapped)
  }

  spoiled = if has_snapped { passed.size } else if before.is_spoiled { 1 } else { 0 }
  identical(paid, passed[spoiled..]) and not @is_spoiled
}

// Gives the gaps of the floors that this tick has passed clean.
fn Climb.pass_floors(edit self, highest_before: F64) -> List<F64> {
  spec passed = (old @floor_tops).filter(top => highest_before < top <= old @spark.highest)
  spec spoiled = if not old @spark.is_lit() { passed.size } else if old @is_spoiled { 1 } else { 0 }
  claim identical(result, passed[min(spoiled, passed.size)..])
  claim @is_spoiled == (old @is_spoiled and passed.is_empty())
  claim every gap in result { highest_before < gap <= @spark.highest }
  claim if highest_before <= @spark.highest {
    result.size <= @floors_passed() - @floor_tops.count(top => top <= highest_before)
  }

  var clean = List<F64>()
  for i, top in @floor_tops {
    spec seen = @floor_tops[..i].filter(other => highest_before < other <= @spark.highest)

    // The clean floors are those passed so far, less any spoiled ones at their start.
    invariant identical(clean, seen[min(spoiled, seen.size)..])
    invariant @is_spoiled == (old @is_spoiled and seen.is_empty())

    if not (highest_before < top <= @spark.highest) { continue }

    // An arc that passes a gap and is left dark has snapped in this very tick.
    if @spark.is_lit() and not @is_spoiled { clean.push(top) }
    @is_spoiled = false
  }

  clean
}

fn Climb.catch_fireflies(edit self) -> List<Catch> {
  claim @fireflies.size == old @fireflies.size
  claim every i, before in old @fireflies {
    if before.is_caught() { @fireflies[i].is_caught() }
  }

  claim result.size == @caught_count() - old @caught_count()
  claim @keeps_chain(old self, result)

  points: List<Vector> = if @spark.is_lit() { @spark.points() } else { [] }
  var catches = List<Catch>()
  for edit firefly in @fireflies {
    if not firefly.meet(points, @ticks) { continue }
    if @ticks - @last_catch_tick <= chain_ticks { raise(edit @chain) } else { @chain = 1 }
    @last_catch_tick = @ticks
    catches.push(Catch { place: firefly.place(@ticks), kind: firefly.kind, chain: @chain })
  }

  catches
}
