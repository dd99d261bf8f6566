import test_tabs { BoundingBox, BrowserTab, css, role, wait }
import ./playing {
  length_percent, look_away, open_phone, start, start_on_phone, switches, tally, wait_for_file,
}
import ./rules/ascent { Ascent }
import ./rules/vector { Vector }
import ./watching { Watch }

with test_tabs

fn middle_of(box: BoundingBox) -> Vector {
  Vector(box.x + box.width / 2.0, box.y + box.height / 2.0)
}

fn middle_of_button(tab: BrowserTab, name: Str) -> Vector {
  middle_of(tab.bounding_box(role(:button, name)))
}

fn right_arrow(tab: BrowserTab) -> Vector { middle_of(tab.bounding_boxes(css(".bellows"))[1]) }

fn top_layer(tab: BrowserTab) -> Text {
  css(if tab.is_visible("Resume") { "dialog" } else { "main" })
}

// Puts a finger on whatever is at a place in the window.
fn touch(tab: BrowserTab, place: Vector, finger: Int = 1) {
  box = tab.bounding_box(top_layer(tab))
  tab.finger_down(top_layer(tab), place.x - box.x, place.y - box.y, finger: finger)
}

fn press_mouse(tab: BrowserTab, place: Vector) {
  box = tab.bounding_box(top_layer(tab))
  tab.point_at(top_layer(tab), place.x - box.x, place.y - box.y)
  tab.pointer_down()
}

fn slide(tab: BrowserTab, place: Vector, is_finger: Bool, finger: Int = 1) {
  box = tab.bounding_box(top_layer(tab))
  (x, y) = (place.x - box.x, place.y - box.y)
  if is_finger {
    tab.finger_move(top_layer(tab), x, y, finger: finger)
  } else {
    tab.point_at(top_layer(tab), x, y)
  }
}

fn tap_or_click(tab: BrowserTab, place: Vector, is_finger: Bool) {
  if is_finger { touch(tab, place) } else { press_mouse(tab, place) }
  if is_finger { tab.finger_up() } else { tab.pointer_up() }
}

fn tap_with_second_finger(tab: BrowserTab, button: Str) {
  touch(tab, middle_of_button(tab, button), finger: 2)
  tab.finger_up(finger: 2)
}

// Looks away until these ticks have passed.
fn skip_ticks(tab: BrowserTab, ticks: Int) {
  screen = tab.bounding_box(css("main"))
  look_away(tab)
  wait(Duration.from_ms(1000 * ticks / 60))
  tab.resize(screen.width.to_int_clamped(), screen.height.to_int_clamped())
}

test "a finger that's on the arrow as a storm's last screen comes doesn't lose the photograph" {
  set_time_limit(5m)
  tab = open_phone("/?storm=7")
  tab.tap("Start storm")
  skip_ticks(tab, 1860)
  touch(tab, right_arrow(tab))
  wait(1s)
  expect tab.is_visible("Save picture")
  tab.finger_up()
  expect tab.texts(css("h1")) == ["The jar ran dry in Storm 7"]
  expect tally(tab)[..2] == ["60 kV", "3 of 15"]

  tab.tap("Save picture")
  wait_for_file(tab)
  wait(1s)
  expect tab.downloads().size == 1
}

// The middle of each control that can be seen.
fn controls_shown(tab: BrowserTab) -> List<Vector> {
  tab.bounding_boxes(css("button, input")).map(middle_of)
}

// All that a press could change: what shows, where the focus is, and how far a photograph is
// zoomed.
fn state_of(tab: BrowserTab) -> (Text, List<Text>, List<BoundingBox>) {
  (tab.screen(), tab.texts(css("button:focus, input:focus")), tab.bounding_boxes(css("canvas")))
}

type Screen = title | climb | menu

// This uses only keys, which leave a finger or the mouse as it is.
fn go_to(tab: BrowserTab, screen: Screen) {
  if tab.count(css(".title")) == 1 {
    if screen == :title { return }
    tab.press_in(css("#tower-cellar"), "enter")
  }

  if tab.is_visible("Resume") == (screen == :climb) { tab.press("p") }
  if screen == :title { tab.press_in("Choose a tower", "enter") }
}

test "a finger or a mouse that's held from one screen to another does nothing when it's let go" {
  set_time_limit(15m)
  from = each(Screen.title, Screen.climb, Screen.menu)
  tab = open_phone()
  for to in Screen.all {
    go_to(tab, to)
    for place in controls_shown(tab) + [Vector(350.0, 760.0)] {
      for is_finger in [true, false] {
        // The mouse has to be let go where it can't click a button that's on both screens.
        if not is_finger and from == to { continue }
        go_to(tab, from)
        if is_finger { touch(tab, place) } else { press_mouse(tab, place) }
        if from == to {
          go_to(tab, if from == :menu { :climb } else { :menu })
        }

        go_to(tab, to)
        before = state_of(tab)
        if is_finger { tab.finger_up() } else { tab.pointer_up() }
        expect (to, place, is_finger, state_of(tab)) == (to, place, is_finger, before)
      }
    }
  }
}

test "a finger that's held into the last screen does nothing, on an arrow or under any button" {
  set_time_limit(20m)
  (width, height) = each((390, 800), (844, 390))
  tab = start_on_phone()
  tab.resize(width, height)
  arrows = tab.bounding_boxes(css(".bellows")).map(middle_of)
  skip_ticks(tab, 2210)
  for i, place in arrows + controls_shown(tab) {
    tab.press_in("Climb again", "enter")

    // The last screen comes at tick 2201.
    skip_ticks(tab, 2160)
    touch(tab, place)
    wait(if i % 2 == 0 { 900ms } else { 3700ms })
    before = state_of(tab)
    tab.finger_up()
    wait(500ms)
    expect (place, state_of(tab)) == (place, before) and tab.downloads().is_empty()
    expect tab.is_visible("Save picture") and tally(tab)[0] == "80 kV"
  }
}

test "a key that's held into the menu or the last screen does nothing, though a new press works" {
  set_time_limit(5m)
  key = each("enter", "space")
  tab = start_on_phone()
  for is_menu in [true, false] {
    tab.key_down(key)
    if is_menu { tab.press("p") } else { skip_ticks(tab, 2210) }
    before = state_of(tab)
    for _ in 0..3 { tab.key_repeat(key) }
    tab.key_up(key)
    expect state_of(tab) == before

    tab.key_down(key)
    for _ in 0..3 { tab.key_repeat(key) }
    tab.key_up(key)
    expect tab.count(css(".hud")) == 1 and not tab.is_visible("Resume")
  }
}

test "Mute mutes and unmutes during a pause, and the climb then goes on from the same tick" {
  set_time_limit(2m)
  is_finger = each(true, false)
  var watch = Watch(:cellar)
  tab = copy watch.tab
  mute = middle_of_button(tab, "Mute")
  for is_muted in [true, false] {
    tap_or_click(tab, middle_of_button(tab, "Pause"), is_finger)
    wait(1s)
    tap_or_click(tab, mute, is_finger)
    wait(1s)
    expect switches(tab) == (true, is_muted)
    tap_or_click(tab, middle_of_button(tab, "Resume"), is_finger)
    expect switches(tab) == (false, is_muted)
    watch.blow_until(:right, watch.twin.clock + 15)
    expect length_percent(tab) == watch.spark().length_percent()
    watch.blow(none)
  }
}

const windows = [(320, 454), (390, 800), (568, 320), (1280, 800)]

test "muting changes nothing else, by any means, on any screen and in any window" {
  set_time_limit(5m)
  screen = each(Screen.title, Screen.climb, Screen.menu)
  tab = open_phone()
  for (width, height) in windows {
    tab.resize(width, height)
    go_to(tab, if screen == :menu { :climb } else { screen })
    usual = tab.bounding_box("Mute")
    go_to(tab, screen)
    heading = tab.texts(css("h1, h2"))
    for i, way in ["finger", "mouse", "m", "enter"] {
      expect tab.bounding_box("Mute") == usual
      match way {
        "m" => tab.press("m")
        "enter" => tab.press_in("Mute", "enter")
        else => tap_or_click(tab, middle_of(usual), way == "finger")
      }

      expect (way, switches(tab)) == (way, (screen == :menu, i % 2 == 0))
      expect tab.texts(css("h1, h2")) == heading
    }
  }
}

test "anywhere else outside the menu resumes, and a drag between there and Mute never mutes" {
  set_time_limit(5m)
  is_finger = each(true, false)
  tab = start_on_phone()
  (mute, pause) = (middle_of_button(tab, "Mute"), middle_of_button(tab, "Pause"))
  for place in [pause, mute - Vector(45.0, 0.0), mute + Vector(0.0, 45.0), right_arrow(tab)] {
    go_to(tab, :menu)
    for (from, to) in [(mute, place), (place, mute)] {
      if is_finger { touch(tab, from) } else { press_mouse(tab, from) }
      slide(tab, to, is_finger)
      if is_finger { tab.finger_up() } else { tab.pointer_up() }

      // A mouse that's pressed and let go outside the menu has clicked there, however far it went.
      expect (from, to, switches(tab)) == (from, to, (is_finger or from == mute, false))
      go_to(tab, :menu)
    }

    tap_or_click(tab, place, is_finger)
    expect (place, switches(tab)) == (place, (false, false))
  }
}

test "two fingers take turns, and a touch that's interrupted stops blowing" {
  tab = start(:cellar)
  touch(tab, Vector(100.0, 300.0))
  touch(tab, Vector(500.0, 300.0), finger: 2)
  expect tab.texts(css(".blowing")) == ["→"]
  tab.finger_up(finger: 2)
  expect tab.texts(css(".blowing")) == ["←"]
  tab.cancel_touch()
  expect tab.count(css(".blowing")) == 0
}

test "a second finger mutes and pauses while the first is blowing" {
  set_time_limit(2m)
  tab = start_on_phone()
  touch(tab, right_arrow(tab))
  tap_with_second_finger(tab, "Mute")
  wait(500ms)
  expect switches(tab) == (false, true) and tab.texts(css(".blowing")) == ["→"]
  tap_with_second_finger(tab, "Pause")
  expect switches(tab) == (true, true)
  tab.finger_up()
  wait(500ms)
  expect switches(tab) == (true, true)

  tab.tap("Resume")
  tab.tap("Mute")
  wait(500ms)
  expect switches(tab) == (false, false)
}

// What's done to a button, and what a thumb does on the arrow meanwhile.
type Step = touch | slide_off | lift | click | enter | thumb_down | thumb_up

fn take_step(tab: BrowserTab, button: Str, step: Step) {
  match step {
    :touch => touch(tab, middle_of_button(tab, button))
    :slide_off => slide(tab, middle_of_button(tab, button) + Vector(0.0, 135.0), true)
    :lift => tab.finger_up()
    :click => tab.click(button)
    :enter => tab.press_in(button, "enter")
    :thumb_down => touch(tab, right_arrow(tab), finger: 2)
    :thumb_up => tab.finger_up(finger: 2)
  }
}

const ways_to_press: List<List<Step>> = [
  [:touch, :lift],
  [:click],
  [:enter],
  [:thumb_down, :touch, :lift, :thumb_up],
  [:thumb_down, :touch, :thumb_up, :lift],
  [:touch, :thumb_down, :lift, :thumb_up],
  [:touch, :thumb_down, :thumb_up, :lift],
  [:thumb_down, :click, :thumb_up],
  [:thumb_down, :enter, :thumb_up],
  [:touch, :slide_off, :lift],
  [:thumb_down, :touch, :slide_off, :lift, :thumb_up],
]

test "Mute and Pause act once for a press, whatever another finger does meanwhile" {
  set_time_limit(5m)
  button = each("Mute", "Pause")
  tab = start_on_phone()
  for steps in ways_to_press {
    for step in steps { take_step(tab, button, step) }
    wait(500ms)
    acts = not steps.has(:slide_off)
    expect (steps, switches(tab))
      == (steps, (acts and button == "Pause", acts and button == "Mute"))
    if acts {
      tab.press(if button == "Pause" { "p" } else { "m" })
    }
  }
}

test "a second finger taps the menu's buttons, and the first then lifts without pressing anything" {
  set_time_limit(2m)
  (button, ticks) = each(("Resume", 180), ("Start over", 120), ("Choose a tower", 0))
  tab = start_on_phone()
  wait(1s)
  touch(tab, right_arrow(tab))
  tap_with_second_finger(tab, "Pause")
  tap_with_second_finger(tab, button)
  expect not tab.is_visible("Resume")
  wait(1s)
  tab.finger_up()
  wait(1s)
  expect switches(tab) == (false, false)
  if button == "Choose a tower" {
    expect tab.texts(css("h1")) == ["The Climbing Spark"]
  } else {
    var twin = Ascent(:tower(:cellar))
    for _ in 0..ticks { _ = twin.tick(none) }
    expect length_percent(tab) == twin.climb.spark.length_percent()
  }
}

test "a finger that slides off a button, or scrolls the menu, presses nothing" {
  set_time_limit(2m)
  has_thumb_down = each(false, true)
  tab = start_on_phone()
  wait(1s)
  if has_thumb_down { touch(tab, right_arrow(tab)) }
  tap_with_second_finger(tab, "Pause")
  wait(1s)
  paused_at = length_percent(tab)
  touch(tab, middle_of_button(tab, "Start over"), finger: 2)
  slide(tab, middle_of(tab.bounding_box(css("h2"))), true, finger: 2)
  tab.finger_up(finger: 2)
  wait(1s)
  expect tab.is_visible("Resume") and length_percent(tab) == paused_at
  if has_thumb_down { return }

  // This menu doesn't fit, so the button goes up with the finger, which lifts while it's still on
  // it.
  tab.resize(568, 320)
  button = tab.bounding_box(role(:button, "Start over"))
  touch(tab, middle_of(button))
  slide(tab, middle_of(button) - Vector(0.0, 30.0), true)
  tab.finger_up()
  wait(1s)
  expect tab.is_visible("Resume") and length_percent(tab) == paused_at
  expect tab.bounding_box(role(:button, "Start over")).y < button.y - 10.0
}

// What a press has led to: the switches, a tower's figures, and any refusal.
fn outcome(tab: BrowserTab) -> ((Bool, Bool), List<Text>, Int) {
  is_storm = tab.address().contains("storm")
  (switches(tab), if is_storm { ["a storm"] } else { tally(tab) }, tab.count(role(:alert)))
}

// Goes to a screen by way of a new climb, with its sound on, in which a thumb may come down.
fn arrive(tab: BrowserTab, screen: Screen, has_thumb_down: Bool) {
  go_to(tab, :title)
  go_to(tab, :climb)
  if switches(tab).1 { tab.press("m") }
  if has_thumb_down { touch(tab, right_arrow(tab)) }
  expect tab.is_visible(css(".blowing")) == has_thumb_down
  go_to(tab, screen)
}

test "beside a thumb, a tap on any button does what a click does, unless it has been off it" {
  set_time_limit(15m)
  screen = each(Screen.title, Screen.climb, Screen.menu)
  tab = open_phone()
  arrive(tab, screen, false)
  buttons = css(if screen == :menu { "dialog button" } else { "button" })
  for place in tab.bounding_boxes(buttons).map(middle_of) {
    arrive(tab, screen, false)
    tap_or_click(tab, place, false)
    clicked = outcome(tab)

    arrive(tab, screen, true)
    before = outcome(tab)
    touch(tab, place, finger: 2)
    for to in [place + Vector(0.0, 35.0), place] { slide(tab, to, true, finger: 2) }
    tab.finger_up(finger: 2)
    expect (place, outcome(tab)) == (place, before)

    touch(tab, place, finger: 2)
    tab.finger_up(finger: 2)
    expect (place, outcome(tab)) == (place, clicked)
    tab.finger_up()
    expect (place, outcome(tab)) == (place, clicked)
  }
}

test "the last screen takes a second finger at once, while a thumb is still down from the climb" {
  set_time_limit(5m)
  (button, heading) = each(
    ("Next tower", "II · The Forked Stair"),
    ("Climb again", "I · The Cellar Coil"),
    ("Choose a tower", "The Climbing Spark"),
  )

  tab = start_on_phone()
  tab.resize(844, 390)
  skip_ticks(tab, 2160)
  touch(tab, right_arrow(tab))
  wait(1s)
  tap_with_second_finger(tab, "Save picture")

  // The file comes even if the screen is left at once.
  tap_with_second_finger(tab, button)
  expect tab.texts(css("h1")) == [heading]
  wait_for_file(tab)
  tab.finger_up()
  wait(1s)
  expect tab.texts(css("h1")) == [heading] and tab.downloads().size == 1
}

test "a finger that rests outside the menu, and drifts, neither resumes nor stops another's taps" {
  set_time_limit(2m)
  drift = each(0.0, 40.0)
  tab = start_on_phone()
  go_to(tab, :menu)
  for (button, is_paused) in [("Mute", true), ("Resume", false)] {
    touch(tab, right_arrow(tab))
    slide(tab, right_arrow(tab) - Vector(0.0, drift), true)
    tap_with_second_finger(tab, button)
    tab.finger_up()
    expect switches(tab) == (is_paused, true)
  }
}

test "a second finger resumes from outside the menu, but not from its words, its edge or a drag" {
  set_time_limit(2m)
  tab = start_on_phone()
  touch(tab, right_arrow(tab))
  tap_with_second_finger(tab, "Pause")
  menu = tab.bounding_box(css("dialog"))
  for (from, to) in [(40.0, 40.0), (10.0, 10.0), (-80.0, -30.0), (-35.0, -30.0)] {
    touch(tab, Vector(menu.x + 60.0, menu.y + from), finger: 2)
    slide(tab, Vector(menu.x + 60.0, menu.y + to), true, finger: 2)
    tab.finger_up(finger: 2)
    expect switches(tab) == (from != -35.0, false)
  }
}
