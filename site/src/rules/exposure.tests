import ./firefly { Firefly }
import ./samples { hourglasses, ladder }
import ./vector { Side, Vector }

fn expose(edit climb: Climb, blowing: Side?, is_done: fn(Climb) -> Bool) -> Exposure {
  var exposure = Exposure()
  while not is_done(climb) {
    events = climb.tick(blowing)
    exposure.record(climb, events)
  }

  exposure
}

test "the picture covers the whole climb, with no holes" {
  var climb = Climb(ladder([(0.0, 100.0), (500.0, 100.0)]), [])
  heights = expose(edit climb, none, now => now.is_finished()).traces.map(trace => trace.height())
  expect heights[0] < 6.0 and heights[heights.size - 1] > 494.0
  for i in 1..heights.size { expect 0.0 < heights[i] - heights[i - 1] < 6.0 }
}

test "a failed try becomes a ghost, and the way up to its gap stays bright" {
  var climb = Climb(hourglasses(), [])
  exposure = expose(edit climb, none, now => now.snaps == 1 and now.spark.is_lit())
  expect exposure.traces.all(trace => trace.height() <= 600.0)
  expect exposure.traces.any(trace => trace.height() > 594.0)
  expect exposure.ghosts.all(trace => trace.height() >= 600.0)
  expect exposure.ghosts.last()?.cause == :snap
}

test "an arc that's left to snap all night doesn't fill the memory" {
  var climb = Climb(hourglasses(), [])
  exposure = expose(edit climb, none, now => now.snaps == 20)
  expect exposure.ghosts.size == 900 and exposure.traces.size < 300
}

test "the first failed try is still in the picture after nineteen more" {
  var climb = Climb(hourglasses(), [])
  exposure = expose(edit climb, none, now => now.snaps == 20)
  expect exposure.ghosts.any(trace => trace.tick < 700)
}

test "after many tries, no half second of burning is missing from the picture" {
  snaps = each(5, 12, 25)
  var climb = Climb(hourglasses(), [])
  exposure = expose(edit climb, none, now => now.snaps == snaps)
  var lit_since = 0
  for trace in (exposure.traces + exposure.ghosts).sorted_by(shown => shown.tick) {
    expect trace.tick - lit_since <= 30
    lit_since = if trace.cause == :snap { trace.tick + 70 } else { trace.tick }
  }

  expect lit_since == climb.ticks + 70
}

test "a catch is marked where the firefly was" {
  home = Vector(130.0, 180.0)
  var climb = Climb(ladder([(0.0, 170.0), (700.0, 170.0)]), [Firefly { home }])
  catches = expose(edit climb, :right, now => now.ticks == 100).catches
  expect catches.size == 1 and catches[0].place.distance_to(home) < 10.0
}
