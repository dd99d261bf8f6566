fn add_all(edit log: StormLog, number: StormNumber, scores: [(Int, Int)]) -> List<Bool> {
  scores.map(((floors, charge)) => log.add_score(number, Score { floors, charge }))
}

fn numbers(log: StormLog) -> List<Int> { log.listed().map(((number, _)) => Int(number)) }

test "the most floors win, then the most charge, and a best outlasts its place in the list" {
  var log = StormLog()
  expect add_all(edit log, 7, [(4, 200), (3, 260), (4, 200), (4, 210), (5, 150)])
    == [true, false, false, true, true]
  expect log.listed() == [(7, Score { floors: 5, charge: 150 })]

  for number in 11..=15 { expect add_all(edit log, number, [(0, 0)]) == [true] }
  expect numbers(log) == [15, 14, 13, 12, 11]
  expect add_all(edit log, 7, [(5, 150)]) == [false]
  expect log.listed()[0] == (7, Score { floors: 5, charge: 150 })
  _ = add_all(edit log, 13, [(0, 0)])
  expect numbers(log) == [13, 7, 15, 14, 12]
  expect json.decode<StormLog>(json.encode(log)) == log
}

test "a storm's best includes its clean floors" {
  var log = StormLog(), ascent = Ascent(:storm(1))
  while not ascent.climb.has_ended() { _ = ascent.tick(none) }
  expect ascent.climb.is_lost() and ascent.climb.caught_count() == 0 and ascent.climb.snaps == 0
  expect log.add(ascent) and log.listed() == [(1, Score { floors: 3, charge: 60 })]
}

test "a storm that's still being climbed counts for nothing" {
  var log = StormLog(), ascent = Ascent(:storm(7))
  while ascent.floors_passed() == 0 { _ = ascent.tick(none) }
  expect not log.add(ascent) and log == StormLog()
  while not ascent.climb.has_ended() { _ = ascent.tick(none) }
  expect log.add(ascent) and numbers(log) == [7]
}
