import test_tabs { css, role, wait }
import ./playing { hold, length_percent, open_game, start, switches, tally }

with test_tabs

test "Enter starts the first tower from the bottom, whatever the title's arc has done" {
  set_time_limit(2m)
  tab = open_game()
  wait(6s)
  tab.press("enter")
  expect tab.texts(css("h1")) == ["I · The Cellar Coil"]
  expect tally(tab) == ["0 kV", "0 of 12", "0"]

  // The first gap is 40 wide, and the reach is 680.
  expect length_percent(tab) == 5
}

test "blowing right loops the first two fireflies, and blowing left doesn't" {
  set_time_limit(2m)
  (key, charge, caught) = each(("right", 30, 2), ("d", 30, 2), ("left", 0, 0))
  tab = start(:cellar)
  wait(3200ms)
  hold(tab, key, 1400ms)
  expect length_percent(tab) > 65
  wait(1s)
  expect tally(tab) == ["{charge} kV", "{caught} of 12", "0"]
}

test "blowing for too long snaps the arc, which keeps its fireflies and is struck again" {
  set_time_limit(2m)
  tab = start(:cellar)
  wait(3200ms)
  hold(tab, "right", 2400ms)
  expect tab.texts(role(:status)) == ["Snap! Back to the last narrow gap."]
  expect tally(tab) == ["30 kV", "2 of 12", "1"] and length_percent(tab) == 0
  wait(1s)
  expect tab.has_text(role(:status), "Blow right")
  expect 5 <= length_percent(tab) < 15
}

test "each of the four keys blows its own way" {
  tab = start(:cellar)
  for (key, arrow) in [("left", "←"), ("a", "←"), ("right", "→"), ("d", "→")] {
    tab.key_down(key)
    expect tab.texts(css(".blowing")) == [arrow]
    tab.key_up(key)
  }
}

test "an arrow doesn't blow with Ctrl, Alt or Meta, and does with Shift" {
  tab = start(:cellar)
  for modifier in ["ctrl", "alt", "meta", "shift"] {
    tab.key_down(modifier)
    tab.key_down("right")
    expect (modifier, tab.is_visible(css(".blowing"))) == (modifier, modifier == "shift")
    tab.key_up("right")
    tab.key_up(modifier)
  }
}

test "the latest key wins, and letting it go returns to the one that's still held" {
  tab = start(:cellar)
  tab.key_down("left")
  tab.key_down("right")
  tab.key_repeat("left")
  expect tab.texts(css(".blowing")) == ["→"]
  tab.key_up("right")
  expect tab.texts(css(".blowing")) == ["←"]
  tab.key_up("left")
  expect tab.count(css(".blowing")) == 0
}

test "a pointer blows toward its side only while it's down, and can slide across" {
  tab = start(:cellar)
  tab.point_at(css("#stage"), 400.0, 200.0)
  expect tab.count(css(".blowing")) == 0
  tab.pointer_down()
  expect tab.texts(css(".blowing")) == ["→"]
  tab.point_at(css("#stage"), 300.0, 200.0)
  expect tab.texts(css(".blowing")) == ["←"]
  tab.pointer_up()
  expect tab.count(css(".blowing")) == 0
}

test "a pause stops the arc, and lets go of the keys" {
  set_time_limit(2m)
  key = each("p", "escape")
  tab = start(:cellar)
  tab.key_down("right")
  wait(500ms)
  tab.press(key)
  paused_at = length_percent(tab)
  wait(3s)
  expect tab.is_visible("Resume") and length_percent(tab) == paused_at
  tab.press(key)
  wait(500ms)
  expect not tab.is_visible("Resume") and length_percent(tab) != paused_at
  expect tab.count(css(".blowing")) == 0
}

test "the climb stays paused while Escape is held down" {
  set_time_limit(2m)
  tab = start(:cellar)
  wait(250ms)
  tab.key_down("escape")
  tab.key_repeat("escape")
  expect tab.is_visible("Resume")
}

test "a key that switches something does so once for each press, however long it's held" {
  set_time_limit(2m)
  key = each("p", "m", "escape")
  tab = start(:cellar)
  wait(250ms)
  for is_on in [true, false, true] {
    tab.key_down(key)
    for _ in 0..4 {
      expect switches(tab) == (is_on and key != "m", is_on and key == "m")
      tab.key_repeat(key)
    }

    tab.key_up(key)
  }
}

test "leaving the tab pauses the climb" {
  tab = start(:cellar)
  tab.hide()
  tab.show()
  expect tab.is_visible("Resume")
}

test "leaving the window pauses the climb, though the page still shows, and lets go of the keys" {
  set_time_limit(2m)
  tab = start(:cellar)
  for _ in 0..2 {
    tab.focus("Pause")
    tab.key_down("right")
    wait(250ms)
    expect not tab.is_visible("Resume") and tab.texts(css(".blowing")) == ["→"]

    // Pause is the last control, so this takes the focus out of the window.
    tab.press("tab")
    paused_at = length_percent(tab)
    wait(500ms)
    expect tab.is_visible("Resume") and length_percent(tab) == paused_at
    tab.click("Resume")
    expect tab.count(css(".blowing")) == 0
    tab.key_up("right")
  }
}

test "the pause menu starts the same tower over, or goes back to the title" {
  set_time_limit(2m)
  tab = start(:stair)
  wait(2s)
  tab.click("Pause")
  tab.click(role(:button, "Start over"))
  expect tab.texts(css("h1")) == ["II · The Forked Stair"] and length_percent(tab) == 5
  tab.click("Pause")
  tab.click("Choose a tower")
  expect tab.count(css(".tower")) == 5
}

test "R during a pause starts the climb over, and closes the menu" {
  set_time_limit(2m)
  tab = start(:cellar)
  wait(2s)
  tab.press("p")
  expect tab.is_visible("Resume") and length_percent(tab) > 15
  tab.press("r")
  expect not tab.is_visible("Resume") and length_percent(tab) == 5
  wait(2s)
  expect length_percent(tab) > 15
}

test "the sound is muted by its button or by M, and stays so after a reload" {
  tab = start(:cellar)
  tab.click("Mute")
  tab.reload()
  expect tab.attribute("Mute", "aria-pressed") == "true"
  tab.press("m")
  expect tab.attribute("Mute", "aria-pressed") == "false"
}
