import test_tabs { BrowserTab, css, wait }
import ./playing { follow_route, look_away, open_game, start_storm, tally, wait_for_last_screen }
import ./watching { watch_storm }

with test_tabs

test "a poorer climb adds its seals to the saved ones, and the best charge stays" {
  set_time_limit(5m)
  tab = open_game()
  tab.store(:local, "climbing-spark", `{"best":{"cellar":{"charge":90,"seals":["summit"]}}}`)
  expect tab.count(css(".earned")) == 1
  tab.click(css("#tower-cellar"))
  wait_for_last_screen(tab)
  expect tab.texts(css(".missed")) == ["Caught every firefly"]
  tab.click("Choose a tower")
  tab.reload()
  expect tab.texts(css(".tower small"))[..2] == ["Best: 90 kV", "Branching wires"]
  expect tab.count(css(".earned")) == 2
  expect tab.count(css(`#tower-cellar [aria-label="Never snapped: yes"]`)) == 1
}

// Climbs the first tower with no key, up to its last screen.
fn climb_idly(tab: BrowserTab) {
  tab.click(css("#tower-cellar"))
  look_away(tab)
  wait_for_last_screen(tab)
  tab.resize(640, 385)
}

fn first_best(tab: BrowserTab) -> Text { tab.texts(css(".tower small"))[0] }

test "clean floors count on the last screen, in the caption and in the best" {
  set_time_limit(5m)
  tab = open_game()
  climb_idly(tab)
  expect tally(tab) == ["80 kV", "0 of 12", "0"]
  expect tab.name_of(css("#print")).ends_with(": 80 kV, 0 of 12 fireflies, 0 snaps")
  tab.click("Choose a tower")
  expect first_best(tab) == "Best: 80 kV"
}

test "a best from before the bonus stands until it's beaten" {
  set_time_limit(10m)
  tab = open_game()
  flawless = `{"best":{"cellar":{"charge":230,"seals":["summit","swarm","unbroken"]}}}`
  tab.store(:local, "climbing-spark", flawless)
  tab.reload()
  expect first_best(tab) == "Best: 230 kV"
  climb_idly(tab)
  tab.click("Choose a tower")
  expect first_best(tab) == "Best: 230 kV"
  tab.reload()
  tab.click(css("#tower-cellar"))
  look_away(tab)
  follow_route(tab, :cellar)
  tab.resize(640, 385)
  tab.reload()
  expect first_best(tab) == "Best: 310 kV"
}

// How many seals each tower shows on the title screen.
fn seal_counts(tab: BrowserTab) -> List<Int> {
  Level.all.map(level => tab.count(css("#tower-{level.name} .earned")))
}

test "a climb is saved under its own tower, beside what another tab has saved meanwhile" {
  set_time_limit(10m)
  tab = open_game()
  tab.click(css("#tower-stair"))
  others = `{"best":{"cellar":{"charge":90,"seals":["summit"]}}}`
  tab.store(:local, "climbing-spark", others, is_heard: false)
  follow_route(tab, :stair)

  // There are two chains of three workers at 60 each, a chain of two at 30, and a queen at 50.
  // The four clean floors add 80.
  expect tally(tab) == ["280 kV", "9 of 9", "0"]
  tab.reload()
  expect tab.texts(css(".tower small"))
    == ["Best: 90 kV", "Best: 280 kV", "Fans", "Baffles", "Everything at once"]
  expect seal_counts(tab) == [1, 3, 0, 0, 0]
}

test "a damaged notebook is treated as empty" {
  tab = open_game()
  tab.store(:local, "climbing-spark", `{"best":7`)
  tab.reload()
  expect tab.count(css(".seal")) == 15 and tab.count(css(".earned")) == 0
}

fn latest_storms(tab: BrowserTab) -> List<Text> { tab.texts(css(".latest")) }

// Loses the storm that has just begun, on its first floor. Blowing right earns 30 kV on the way.
fn lose_storm(tab: BrowserTab, key: Str) -> List<Text> {
  look_away(tab)
  tab.key_down(key)
  wait_for_last_screen(tab)
  tab.key_up(key)
  tab.resize(640, 385)
  tab.texts(css(".verdict"))
}

test "a storm's end says whether it's a new best, which the title lists beside the old seals" {
  set_time_limit(10m)
  tab = open_game()
  towers = `{"best":{"cellar":{"charge":90,"seals":["summit"]}}}`
  tab.store(:local, "climbing-spark", towers)
  tab.type("Storm number", "7")
  tab.click("Start storm")
  expect lose_storm(tab, "left") == ["A new best!"]
  tab.click("Same storm")
  expect lose_storm(tab, "left") == ["Not a new best. Yours is 0 floors, 0 kV."]
  tab.reload()
  expect latest_storms(tab) == ["Storm 7 0 floors, 0 kV"]
  tab.click(css(".latest"))
  expect lose_storm(tab, "right") == ["A new best!"]
  tab.reload()
  expect latest_storms(tab) == ["Storm 7 0 floors, 30 kV"]
  expect tab.stored(:local, "climbing-spark") == towers and seal_counts(tab) == [1, 0, 0, 0, 0]
}

// Storm 7's best is 5 floors and 150 kV, and five other storms have ended since.
fn crowded_log() -> Text {
  others = [11, 12, 13, 14, 15].map(number => "[{number}," + `{"floors":1,"charge":10}]`)
  `{"best":[[7,{"floors":5,"charge":150}],` + others.join(",") + `],"latest":[15,14,13,12,11]}`
}

test "a best that has left the list still stands, beside what another tab has saved meanwhile" {
  set_time_limit(10m)
  tab = start_storm(7)
  tab.store(:local, "climbing-spark-storms", crowded_log(), is_heard: false)
  expect lose_storm(tab, "left") == ["Not a new best. Yours is 5 floors, 150 kV."]
  tab.reload()
  expect latest_storms(tab)
    == ["Storm 7 5 floors, 150 kV"]
      + [15, 14, 13, 12].map(number => "Storm {number} 1 floor, 10 kV")
  tab.click(css(".latest", text: "Storm 13 1 floor, 10 kV"))
  expect tab.texts(css("h1")) == ["Storm 13"]
}

test "a climb that would be a new best counts for nothing if it's started over or left" {
  set_time_limit(10m)
  var watch = watch_storm(7)
  tab = copy watch.tab
  tab.store(:local, "climbing-spark-storms", crowded_log())
  watch.look_away()
  watch.fly_until(now => now.floors_passed() == 6)
  expect tab.texts(css("#floors")) == ["6 of 15"]
  tab.press("r")
  wait(1s)
  tab.resize(640, 385)
  tab.click("Pause")
  tab.click("Choose a tower")
  expect tab.stored(:local, "climbing-spark-storms") == crowded_log()
  expect latest_storms(tab).size == 5 and latest_storms(tab)[0].starts_with("Storm 15")
}
