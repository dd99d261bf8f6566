import clock { FakeClock }
import test_tabs { BrowserTab, css, open_blank_tab, role, wait }
import time
import ./playing { hold, length_percent, open_game, start_storm, tally }

with test_tabs

const refusal = "A storm's number is a whole number from 1 to 99999999."

fn is_on_title(tab: BrowserTab) -> Bool { tab.count(css(".tower")) == 5 }

test "a typed number starts its storm, and a reload shows the title with that number" {
  set_time_limit(2m)
  tab = open_game()
  tab.type("Storm number", " 007 ")
  tab.press("enter")
  expect tab.texts(css("h1")) == ["Storm 7"] and tab.address() == "/?storm=7"

  // The field has gone, and the keys blow at once.
  tab.key_down("right")
  expect tab.texts(css(".blowing")) == ["→"]
  tab.key_up("right")
  tab.reload()
  wait(1s)
  expect is_on_title(tab) and tab.value("Storm number") == "7" and tab.count(role(:alert)) == 0
  tab.press("enter")
  expect tab.texts(css("h1")) == ["Storm 7"]
}

test "anything but a number in the range is refused, and starts nothing" {
  set_time_limit(2m)
  tab = open_game()
  for text in ["", "0", "-3", "1.5", "1e3", "12 34", "storm", "100000000"] {
    tab.type("Storm number", text)
    expect not tab.is_visible(refusal)
    tab.click("Start storm")
    expect tab.texts(role(:alert)) == [refusal] and is_on_title(tab) and tab.address() == "/"
    sentence = tab.bounding_box(role(:alert))
    expect sentence.y + sentence.height < 386.0
  }

  tab.press_in("Storm number", "m")
  expect tab.attribute("Mute", "aria-pressed") == "false"
}

test "an address fills the field in, where it can be seen, and a bad one is refused" {
  set_time_limit(2m)
  (query, shown, is_bad) =
    each(("%20007", "7", false), ("0", "0", true), ("", "", true), ("1e3", "1e3", true))
  tab = open_game()
  tab.visit("/?storm={query}")
  wait(500ms)
  expect is_on_title(tab) and tab.value("Storm number") == shown
  expect tab.is_visible(refusal) == is_bad
  expect tab.bounding_boxes(css("input, #refusal")).all(box => 0.0 < box.y < 385.0 - box.height)
}

test "today's storm is the local date, as it is when the button is pressed" {
  set_time_limit(2m)
  (zone, at, number) = each(
    ("UTC", "2027-01-08T12:00:00Z", 20270108),
    ("America/Los_Angeles", "2027-01-09T07:00:00Z", 20270108),
    ("Asia/Tokyo", "2027-01-07T14:59:59Z", 20270108),
    ("UTC", "2027-11-23T00:00:00Z", 20271123),
  )

  moment = time.parse(at) else panic("that isn't a time")
  var today = FakeClock { ms: moment.ms() }
  with Clock = edit today {
    tab = open_blank_tab()
    tab.set_time_zone(zone)
    tab.set_frame_rate(2)
    tab.visit("/")
    wait(2s)
    tab.click("Today's storm")
    expect tab.texts(css("h1")) == ["Storm {number}"] and tab.address() == "/?storm={number}"
  }
}

test "a random storm has a new number each time, which leaves the address with a tower" {
  set_time_limit(2m)
  tab = open_game()
  var numbers = Set<Text>()
  for _ in 0..3 {
    tab.click("Random storm")
    number = copy tab.address().strip_prefix("/?storm=") else panic("the address has no number")
    expect tab.texts(css("h1")) == ["Storm {number}"]
    tab.press("r")
    expect tab.texts(css("h1")) == ["Storm {number}"]
    numbers.add(number)
    tab.click("Pause")
    tab.click("Choose a tower")
    expect tab.value("Storm number") == number
  }

  expect numbers.size == 3
  tab.click(css("#tower-cellar"))
  expect tab.address() == "/"
}
