import ./climb { Climb }
import ./floor { stack }
import ./floors { vase }
import ./levels { Level }
import ./routes { route_breath }
import ./vector { Side }

expect [200, 100, 40, 1].map(jar => spilled(jar)) == [80, 60, 40, 1]
expect [0, 1, 60, 61, 1412, 1800].map(jar => seconds_in(jar)) == [0, 1, 1, 2, 24, 30]

expect [79, 80, 81, Int.max_value()].map(kilovolts => refilled(200, kilovolts))
  == [1780, 1800, 1800, 1800]

// Plays to the end, and gives what's in the jar after each tick, beginning with tick 0.
fn play_out(edit climb: Climb, blowing: fn(Int) -> Side?) -> List<Jar> {
  var levels = List<Jar>()
  loop {
    levels.push(climb.jar else panic("there's no jar"))
    if climb.has_ended() { return levels }
    _ = climb.tick(blowing(climb.ticks))
  }
}

fn cellar(jar: Jar) -> Climb { stack(Level.cellar.floors(), jar: jar) }

test "blowing right all the time refills the jar twice, spills it five times and loses" {
  var climb = stack([vase], jar: brim)
  jar = play_out(edit climb, _ => Side.right)
  expect [237, 238, 264].map(tick => jar[tick]) == [1563, 1762, 1800]
  expect [279, 639, 999, 1359, 1719].map(tick => jar[tick]) == [1666, 1256, 846, 436, 60]
  expect (jar[1788], jar[1789]) == (60, 59)
  expect climb.is_lost() and (climb.ticks, climb.charge, climb.snaps) == (1848, 30, 5)
}

test "the dark after a snap costs nothing" {
  var climb = stack([vase], jar: brim)
  jar = play_out(edit climb, _ => Side.left)
  expect jar[268] == 1532 and jar[269..339].all(left => left == 1412) and jar[339] == 1411
  expect climb.is_lost() and (climb.ticks, climb.charge, climb.snaps) == (1566, 0, 5)
}

test "an idle climb is warned five seconds before it's lost, and then nothing more happens" {
  var climb = cellar(brim)
  jar = play_out(edit climb, _ => none)
  expect jar.find_where(is_low) == 1500
  expect climb.is_lost() and (climb.ticks, climb.snaps) == (1800, 0)
  expect climb.spark.tower.gaps().count(gap => 0.0 < gap <= climb.spark.highest) == 3
  lost = copy climb
  for _ in 0..200 { expect climb.tick(:left) == [] }
  expect climb == lost
}

test "the first tower's flawless route wins with most of the jar left" {
  var climb = cellar(brim)
  jar = play_out(edit climb, tick => route_breath(:cellar, tick))
  expect (jar[285], jar[286]) == (1515, 1714)
  expect climb.is_finished() and (climb.ticks, climb.charge, climb.jar) == (2120, 310, 1590)
}

test "a snap never takes the last second, and the arc is struck again even on the last tick" {
  (before, after) = each((200, 80), (100, 60), (40, 40), (1, 1))
  var climb = cellar(before + 268)
  for _ in 0..268 { _ = climb.tick(:left) }
  expect climb.jar == before and climb.tick(:left) is [:snapped(_)] and climb.jar == after
  for _ in 0..69 { expect climb.tick(:left) == [] }
  expect climb.tick(:left) == (if after == 1 { [:struck, :guttered] } else { [:struck] })
  expect climb.spark.arc.height() == 0.0 and climb.snaps == 1 and climb.jar == after - 1
}

test "a catch in the jar's last tick saves the climb, and a tick later it isn't made" {
  (start, left, charge) = each((238, 200, 10), (237, 0, 0))
  var climb = cellar(start)
  for _ in 0..238 { _ = climb.tick(:right) }
  expect (climb.jar, climb.charge, climb.is_lost()) == (left, charge, left == 0)
}

test "reaching the top in the jar's last tick wins, and a tick less loses" {
  var idle = stack([vase])
  while not idle.is_finished() { _ = idle.tick(none) }
  is_enough = each(true, false)
  var climb = stack([vase], jar: if is_enough { idle.ticks } else { idle.ticks - 1 })
  _ = play_out(edit climb, _ => none)
  expect (climb.jar, climb.is_finished(), climb.is_lost()) == (0, is_enough, not is_enough)
}
