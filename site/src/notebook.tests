import test_tabs { BrowserTab, becomes_true, css }
import ./playing { follow_route, open_game, tally }

with test_tabs

test "a poorer climb adds its seals to the saved ones, and the best charge stays" {
  set_time_limit(5m)
  tab = open_game()
  tab.store(:local, "climbing-spark", `{"best":{"cellar":{"charge":90,"seals":["summit"]}}}`)
  expect tab.count(css(".earned")) == 1
  tab.click(css("#tower-cellar"))
  expect becomes_true(1m, () => tab.is_visible("Save picture"))
  expect tab.texts(css(".missed")) == ["Caught every firefly"]
  tab.click("Choose a tower")
  tab.reload()
  expect tab.texts(css(".tower small"))[..2] == ["Best: 90 kV", "Branching wires"]
  expect tab.count(css(".earned")) == 2
  expect tab.count(css(`#tower-cellar [aria-label="Never snapped: yes"]`)) == 1
}

// How many seals each tower shows on the title screen.
fn seal_counts(tab: BrowserTab) -> List<Int> {
  Level.all.map(level => tab.count(css("#tower-{level.name} .earned")))
}

test "a climb is saved under its own tower, beside what another tab has saved meanwhile" {
  set_time_limit(10m)
  tab = open_game()
  tab.click(css("#tower-stair"))
  others = `{"best":{"cellar":{"charge":90,"seals":["summit"]}}}`
  tab.store(:local, "climbing-spark", others, is_heard: false)
  follow_route(tab, :stair)

  // There are two chains of three workers at 60 each, a chain of two at 30, and a queen at 50.
  expect tally(tab) == ["200 kV", "9 of 9", "0"]
  tab.reload()
  expect tab.texts(css(".tower small"))
    == ["Best: 90 kV", "Best: 200 kV", "Fans", "Baffles", "Everything at once"]
  expect seal_counts(tab) == [1, 3, 0, 0, 0]
}

test "a damaged notebook is treated as empty" {
  tab = open_game()
  tab.store(:local, "climbing-spark", `{"best":7`)
  tab.reload()
  expect tab.count(css(".seal")) == 15 and tab.count(css(".earned")) == 0
}
