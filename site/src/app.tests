import test_tabs { css, open_tab, wait }

with test_tabs

test "holding the right arrow loops the first two fireflies" {
  tab = open_tab("/")
  tab.set_frame_rate(12)
  wait(3s)
  tab.key_down("right")
  wait(1400ms)
  tab.key_up("right")
  wait(1s)
  expect tab.texts(css("#charge")) == ["30"]
}
