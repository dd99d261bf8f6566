import test_tabs { becomes_true, css }
import ./playing { open_game }

with test_tabs

test "a poorer climb adds its seals to the saved ones, and the best charge stays" {
  set_time_limit(5m)
  tab = open_game()
  tab.store(:local, "climbing-spark", `{"best":{"cellar":{"charge":90,"seals":["summit"]}}}`)
  expect tab.count(css(".earned")) == 1
  tab.click(css("#tower-cellar"))
  expect becomes_true(1m, () => tab.is_visible("Save picture"))
  expect tab.texts(css(".missed")) == ["Caught every firefly"]
  tab.click("Choose a tower")
  tab.reload()
  expect tab.texts(css(".tower small"))[..2] == ["Best: 90 kV", "Branching wires"]
  expect tab.count(css(".earned")) == 2
  expect tab.count(css(`#tower-cellar [aria-label="Never snapped: yes"]`)) == 1
}

test "a damaged notebook is treated as empty" {
  tab = open_game()
  tab.store(:local, "climbing-spark", `{"best":7`)
  tab.reload()
  expect tab.count(css(".seal")) == 15 and tab.count(css(".earned")) == 0
}
