import ./floor { stack }
import ./jar { brim }
import ./levels { Level }
import ./pilot { is_of_kind, known_kinds, pass_floors }

test "spaces and leading zeros are ignored" {
  expect read_storm_number(each("7", " 007 ", "\u{a0}7", "0".repeat(40) + "7")) == 7
  expect read_storm_number("1") == 1 and read_storm_number("99999999") == 99999999
}

test "anything else is refused" {
  text = each(
    "",
    " ",
    "0",
    "000",
    "-3",
    "+3",
    "1.5",
    "1e3",
    "12 34",
    "1_000",
    "0x10",
    "storm",
    "100000000",
    "18446744073709551623",
  )

  expect read_storm_number(text) is none
}

test "any storm's number reads back" (number: StormNumber) {
  expect read_storm_number("{number}") == number
}

// Each floor's place among the kinds, counting from 1, and negative if it's mirrored.
fn layout(dealt: [Floor]) -> List<Int> {
  kinds = known_kinds()
  dealt.map(floor => {
    index = kinds.find_where(kind => is_of_kind(floor, kind)) else panic("that's no kind of floor")
    if floor.hinted("") == kinds[index] { index + 1 } else { -index - 1 }
  })
}

fn expect_floor_rules(dealt: [Floor]) {
  expect dealt.size == 15
  expect dealt[0].hinted("") == Level.cellar.floors()[0].hinted("")
  expect dealt[0].hint.contains("jar") and dealt[1..].all(floor => floor.hint.is_empty())
  expect dealt[1..5].all(floor => floor.fans.is_empty() and floor.baffles.is_empty())
  expect Set.of(layout(dealt).map(kind => kind.abs())).size == 15
  old_floors = Level.all.flat_map(level => level.floors())
  expect dealt[10..].count(floor => not old_floors.any(seen => is_of_kind(seen, floor))) >= 3

  // The arc restarts at a gap, so there has to be one at the top of each floor, and nowhere else.
  var tops: List<F64> = [0.0]
  for i, floor in dealt { tops.push(tops[i] + floor.height) }
  expect stack(dealt).spark.tower.gaps() == tops
}

test "the first thousand storms keep the rules, all differ, and have each kind both ways round" {
  set_time_limit(5m)
  var layouts = Set<List<Int>>(), seen = Set<Int>()
  for number in 1..=1000 {
    dealt = storm_floors(number)
    expect_floor_rules(dealt)
    layouts.add(layout(dealt))
    for kind in layout(dealt) { seen.add(kind) }
  }

  expect layouts.size == 1000 and seen.size == 1 + 2 * 19
}

test "any other storm keeps the rules too" (number: StormNumber) {
  expect_floor_rules(storm_floors(number))
}

// These were recorded from the game, so that a shared number goes on meaning the same tower.
test "a number always deals the same floors" {
  expect layout(storm_floors(1)) == [1, 7, -2, -8, -3, 14, -9, 5, 10, -18, 19, 20, -4, 17, 6]
  expect layout(storm_floors(20270108))
    == [1, 6, -7, -3, -8, 2, -10, -18, -9, 4, -19, 15, -16, -13, -11]
  expect layout(storm_floors(99999999))
    == [1, -4, -5, -3, -6, -9, 7, -14, 10, 11, 13, -15, -20, 18, -12]
}

test "a player who catches well wins with no snap" {
  set_time_limit(5m)
  dealt = storm_floors(each(1, 2, 3, 4, 5, 6, 7, 8, 9, 10, 920, 20270108, 99999999))
  var climb = stack(dealt, jar: brim)
  expect pass_floors(edit climb, dealt) is not none
  expect climb.is_finished() and climb.snaps == 0
}

test "the pilot wins three recorded storms at the same tick, with the same charge and jar" {
  set_time_limit(2m)
  (number, tick, summary, jar) = each(
    (1, 9197, "1140 kV, 38 of 38 fireflies, 0 snaps", 1419),
    (20270108, 9017, "1100 kV, 39 of 43 fireflies, 0 snaps", 1613),
    (99999999, 9105, "1030 kV, 36 of 38 fireflies, 0 snaps", 1117),
  )

  dealt = storm_floors(number)
  var climb = stack(dealt, jar: brim)
  expect pass_floors(edit climb, dealt) is not none and climb.is_finished()
  expect climb.ticks == tick and climb.summary() == summary and climb.jar == jar
}
