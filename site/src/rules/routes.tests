import ./ascent { Ascent }

test "every tower can be climbed with no snap, catching every firefly" {
  for level in Level.all {
    var ascent = Ascent(level)
    while not ascent.is_over() {
      _ = ascent.tick(route_breath(level, ascent.climb.ticks))
      expect ascent.climb.snaps == 0
    }

    expect ascent.climb.caught_count() == ascent.climb.fireflies.size
  }
}

test "only the first tower can be climbed by doing nothing" {
  for level in Level.all {
    var ascent = Ascent(level)
    while not ascent.is_over() and ascent.climb.snaps < 2 { _ = ascent.tick(none) }
    expect ascent.is_over() == (level == :cellar)
  }
}
