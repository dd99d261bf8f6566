import test_tabs
import ../playing { tally }
import ../watching { Watch, brightness }

with test_tabs

// Counts the bright gold in a row. The arc, its trail and the glass have more blue than green.
fn ink_in_row(watch: Watch, middle: Vector) -> Int {
  List
    .filled_by(26, i => watch.color_at(middle + Vector(2.0 * F64(i) - 25.0, 0.0)))
    .count(color => color.g > max(170, color.b) and color.r >= color.g)
}

test "three nearby scores are each printed in their own place, with a clear row above it" {
  set_time_limit(5m)
  (width, height) = each((1280, 800), (844, 390))
  var watch = Watch(:gallery)
  watch.follow_route_until(255)
  watch.resize(width, height)

  // By now the catches' glare has gone, and the arc hasn't yet swept over the scores.
  watch.follow_route_until(260)
  places = watch.twin.flashes.filter_map(flash => flash.score_place())
  expect places.size == 3
  for place in places {
    expect ink_in_row(watch, place + Vector(0.0, 8.0)) >= 3
    expect ink_in_row(watch, place + Vector(0.0, 23.0)) == 0
  }
}

// Whether a row through a score has bright gold and near black in it, and none of the blue or white
// of what's behind.
fn is_readable(watch: Watch, place: Vector) -> Bool {
  row = List.filled_by(41, i => watch.color_at(place + Vector(F64(i) - 20.0, 8.0)))
  row.count(color => color.r > 200 and color.b < 150) >= 5
    and row.count(color => brightness(color) < 150) >= 5
    and row.all(color => color.b < 150)
}

test "scores can be read over the arc and the glass, in the glare of a catch and after it" {
  set_time_limit(5m)
  (width, height) = each((390, 800), (844, 390))
  var watch = Watch(:gallery)
  watch.look_away()
  watch.follow_route_until(240)
  watch.resize(width, height)
  for tick in [245, 260, 275] {
    watch.follow_route_until(tick)
    places = watch.twin.flashes.filter_map(flash => flash.score_place())
    expect places.size == 3 and places.all(place => is_readable(watch, place))
  }
}

// "Clean +20" is wider than a catch's score, so this looks at each half of it.
fn is_bonus_readable(watch: Watch, place: Vector) -> Bool {
  [-28.0, 32.0].all(x => is_readable(watch, place + Vector(x, 0.0)))
}

test "a clean floor's score can be read by its gap" {
  set_time_limit(5m)
  (width, height) = each((1280, 800), (390, 800), (844, 390))
  var watch = Watch(:cellar)
  watch.look_away()
  watch.blow_until(none, 460)
  watch.resize(width, height)
  watch.blow_until(none, 465)
  expect tally(watch.tab)[0] == "0 kV" and not is_bonus_readable(watch, Vector(0.0, 654.0))
  watch.blow_until(none, 480)
  place = Vector(0.0, 662.4)
  expect tally(watch.tab)[0] == "20 kV" and is_bonus_readable(watch, place)
  expect [-60.0, 60.0].all(x => watch.is_in_view(place + Vector(x, 8.0)))
}
