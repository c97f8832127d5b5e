import test_tabs { css, open_tab }
import ./gestures { levels, open_touch_tab, stroke }

with test_tabs

test "a store that's too small shrinks each release, and Undo brings them back" {
  tab = open_tab("/")
  tab.type("Stored water", "120")
  expect levels(tab, "release", [7, 8, 17]) == [10, 20, 30]
  expect tab.texts(css("#water-left")) == ["0 of 120 MWh left"]
  tab.click("Undo")
  expect levels(tab, "release", [7, 8, 17]) == [20, 40, 60]
}

test "a reservoir may hold nothing" {
  tab = open_tab("/")
  tab.type("Stored water", "0")
  expect tab.texts(css("#water-left")) == ["0 of 0 MWh left"]
}

test "a shorter turn ends Hillcrest's first outage sooner, and is saved" {
  tab = open_tab("/")
  tab.type("Longest turn", "30")
  tab.reload()
  expect tab.texts(css("#row-hillcrest .turn"))[0] == "07:00–07:30"
  expect tab.texts(css(".settings b")) == ["360 MWh", "+30%", "30 min", "2 h"]
}

test "a shorter rest leaves enough blocks eligible to cover the peak" {
  tab = open_tab("/")
  tab.type("Rest after a turn", "30")
  expect tab.texts(css("#short")) == ["0 min"]
}

test "with no surge, none is drawn" {
  tab = open_tab("/")
  expect tab.count(css("rect.surge")) > 0 and tab.count(css(".surges")) > 0
  tab.type("Restart surge", "0")
  expect tab.count(css("rect.surge")) == 0 and tab.count(css(".surges")) == 0
}

// The slider moves in tens, so it rests at 120 for the 115 MWh that's carried over.
test "a slider that's pulled away and back saves what it shows" {
  tab = open_tab("/")
  tab.press_in("Water at 03:00", "up")
  tab.click("Next day")
  thumb = 8.0 + (tab.bounding_box("Stored water").width - 16.0) * 0.12
  stroke(tab, :mouse, "Stored water", [thumb, thumb + 40.0, thumb].map(x => (x, 8.0)))
  expect tab.texts(css("#water-left")) == ["120 of 120 MWh left"]
  tab.reload()
  expect tab.texts(css("#water-left")) == ["120 of 120 MWh left"]
}

test "scrolling a phone from the store's slider leaves the store alone" {
  tab = open_touch_tab()
  tab.resize(390, 700)
  stroke(tab, :finger, "Stored water", [(120.0, 8.0), (120.0, -100.0)])
  expect tab.texts(css("#water-left")) == ["120 of 360 MWh left"] and tab.is_disabled("Undo")
}

type Ending = lift | lift_elsewhere | escape | interruption

test "however a slide ends, it's either saved or dropped" {
  slider = each("Stored water", "Restart surge", "Longest turn", "Rest after a turn")
  ending = each(Ending.all)
  tab = open_touch_tab()
  tab.resize(1280, 1200)
  figures = css(".settings b, #dark, #water-left")
  before = tab.texts(figures)
  tab.finger_down(slider, 100.0, 8.0)
  tab.finger_move(slider, 150.0, 8.0)
  slid = tab.texts(figures)
  expect slid != before

  if ending == :lift_elsewhere { tab.finger_move(slider, 150.0, 60.0) }
  if ending == :escape { tab.press("escape") }
  if ending == :interruption { tab.cancel_touch() } else { tab.finger_up() }

  is_kept = ending is :lift | :lift_elsewhere
  expected = if is_kept { slid } else { before }
  expect tab.texts(figures) == expected and tab.is_enabled("Undo") == is_kept
  tab.reload()
  expect tab.texts(figures) == expected
}
