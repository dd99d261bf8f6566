fn ticks_for(frames: [F64]) -> List<Int> {
  var pace = Pace(), ticks = List<Int>()
  for seconds in frames { ticks.push(pace.ticks_for_frame(seconds)) }
  ticks
}

test "a second is sixty ticks, on a slow screen or a fast one" {
  rate = each(10, 24, 30, 60, 75, 120, 144, 240)
  expect ticks_for(List.filled(10 * rate, 1.0 / F64(rate))).sum() == 600
}

test "an ordinary screen gets one tick for each frame, though its frames are uneven" {
  expect ticks_for([0.016, 0.018, 0.015, 0.017, 0.0173, 0.0167]) == [1, 1, 1, 1, 1, 1]
}

test "a stalled frame plays a tenth of a second, and the game doesn't hurry to catch up" {
  expect ticks_for([10.0, 0.0167, 0.0167]) == [6, 1, 1]
}
