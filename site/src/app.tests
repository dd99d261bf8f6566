import test_tabs { css, open_tab, wait }

with test_tabs

test "holding the right arrow loops the first two fireflies" {
  tab = open_tab("/")
  wait(3s)
  tab.key_down("right")
  wait(1400ms)
  tab.key_up("right")
  wait(1s)
  expect tab.texts(css("#charge")) == ["30"]
}
