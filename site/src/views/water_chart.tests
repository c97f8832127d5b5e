import test_tabs { BrowserTab, css, open_tab, wait }
import ./gestures {
  drag, enter_level, levels, lock_before, open_locked, open_phone, open_scenario, open_touch_tab,
  opening_releases, pick, releases,
}

with test_tabs

test "drawing more water than there is stops when the reservoir is empty" {
  tab = open_tab("/")
  expect tab.texts(css("#water-left")) == ["120 of 360 MWh left"]
  drag(tab, "#water", [(0, 50), (4, 50)])
  expect levels(tab, "release", [0, 1, 2, 3, 4]) == [50, 50, 20, 0, 0]
  expect tab.texts(css("#water-left")) == ["0 of 360 MWh left"]
  expect tab.texts(css("#best-next")) == ["No water is left. Lower one hour to raise another."]
  expect tab.is_disabled("Release it")
}

const afternoon = [13, 14, 15, 16, 17, 18, 19, 20, 21, 22]

test "a finger's sweep along a low level draws that level" {
  tab = open_phone()
  drag(tab, "#water", [(14, 30), (21, 30)], hand: :finger)
  expect levels(tab, "release", afternoon) == [0, 30, 30, 30, 30, 30, 30, 30, 30, 0]
  expect tab.texts(css("#dark, #at-risk, #water-left"))
    == ["1,445,000", "every period is covered", "40 of 360 MWh left"]
  tab.click("Undo")
  expect releases(tab) == opening_releases(7, 16) and tab.is_disabled("Undo")
}

test "a finger's sweep that begins in locked hours draws only the open ones" {
  tab = open_phone()
  lock_before(tab, 18)
  drag(tab, "#water", [(14, 30), (21, 30)], hand: :finger)
  expect levels(tab, "release", afternoon) == [0, 0, 0, 30, 60, 30, 30, 30, 30, 0]
  expect tab.texts(css("#dark, #at-risk, #water-left"))
    == ["1,426,000", "66 person-hours at risk", "70 of 360 MWh left"]
  tab.tap("Changes")
  expect tab.texts(css("#changes")) == ["5 blocks, with 144,000 people, have new times."]
}

test "a mouse's sweep along a low level draws that level" {
  tab = open_tab("/")
  tab.resize(1366, 768)
  drag(tab, "#water", [(14, 15), (21, 15)])
  expect levels(tab, "release", afternoon) == [0, 15, 15, 15, 15, 15, 15, 15, 15, 0]
  expect tab.texts(css("#dark, #at-risk, #water-left"))
    == ["1,492,000", "11,771 person-hours at risk", "160 of 360 MWh left"]
}

test "within one hour, a finger near the curve picks it up without a jump" {
  tab = open_phone()
  drag(tab, "#water", [(17, 75)], hand: :finger)
  expect levels(tab, "release", [17]) == [60]
  drag(tab, "#water", [(17, 75), (17, 105)], hand: :finger)
  expect levels(tab, "release", [17]) == [90] and dark(tab) == "1,466,000"
}

test "lowering one hour gives its water back" {
  tab = open_tab("/")
  drag(tab, "#water", [(17, 60), (17, 15)])
  expect tab.texts(css("#water-left")) == ["165 of 360 MWh left"]
}

test "the tank is as full as the share of water that's left" {
  tab = open_tab("/")
  tab.type("Stored water", "960")
  expect (tab.attribute(css(".tank div"), "style") else "").contains("height: 75%")
}

// The 120 MWh that's left is enough for 5 MW more in each hour.
test "lifting the whole curve further than the store allows lifts every hour alike" {
  tab = open_tab("/")
  tab.key_down("shift")
  drag(tab, "#water", [(17, 60), (17, 80)])
  expect levels(tab, "release", [0, 5, 6, 17, 23]) == [5, 5, 5, 65, 5]
}

const earlier = "Move the water an hour earlier"
const later = "Move the water an hour later"

fn dark(tab: BrowserTab) -> Text { tab.texts(css("#dark"))[0] }

test "Later moves each release to the next hour, and that's saved" {
  tab = open_tab("/")
  expect tab.texts(css(".moves button")) == ["Earlier", "Later"]
  tab.click(later)
  if each(false, true) { tab.reload() }
  expect releases(tab) == opening_releases(8, 17)
  expect tab.texts(css("#water-left")) == ["120 of 360 MWh left"]
  expect tab.texts(css("#dark, #at-risk, #shortfalls b"))
    == ["1,522,000", "3,103 person-hours at risk", "Still short 19:00–19:30,"]
  expect tab.texts(css("#row-hillcrest .turn")) == ["07:00–09:00", "18:00–20:00"]
}

test "Earlier moves each release to the hour before, and Later brings the day back" {
  tab = open_tab("/")
  timetable = tab.texts(css(".turn, .minutes, #shortfalls"))
  tab.click(earlier)
  expect releases(tab) == opening_releases(6, 15)
  expect tab.texts(css("#dark, #at-risk, #shortfalls b"))
    == ["1,491,000", "23,040 person-hours at risk", "Still short 19:00–20:30,"]
  tab.click(later)
  expect releases(tab) == opening_releases(7, 16) and dark(tab) == "1,454,500"
  expect tab.texts(css(".turn, .minutes, #shortfalls")) == timetable
}

test "the advice follows a move, and each press is one step to undo" {
  tab = open_tab("/")
  for _ in 0..2 { tab.click(later) }
  expect tab.texts(css("#dark, #at-risk")) == ["1,570,500", "every period is covered"]
  expect tab.texts(css("#best-next"))
    == ["20:00 is the best hour for more water. Adding 40 MWh spares 56,000 person-hours."]
  for figure in ["1,522,000", "1,454,500"] {
    tab.click("Undo")
    expect dark(tab) == figure
  }

  expect tab.is_disabled("Undo")
}

test "the water stops at the end of the day" {
  tab = open_tab("/")
  for _ in 0..4 { tab.click(later) }
  expect releases(tab) == opening_releases(11, 20) and dark(tab) == "1,565,000"
  expect tab.is_disabled(later) and tab.is_enabled(earlier)
}

test "the keys move the water to the start of the day, and the focus isn't lost" {
  tab = open_tab("/")
  key = each("enter", "space")
  tab.focus("Demand at 19:00")
  tab.press("tab")
  for _ in 0..7 { tab.press(key) }
  expect releases(tab) == opening_releases(0, 9) and dark(tab) == "1,576,500"
  expect tab.is_disabled(earlier) and tab.is_focused(later)
}

test "there's nothing to move until water is released, and then a whole store can move" {
  tab = open_scenario("Drought")
  expect tab.is_disabled(earlier) and tab.is_disabled(later)
  pick(tab, 16)
  enter_level(tab, "Water", "120")
  expect dark(tab) == "2,997,000"
  tab.click(later)
  expect releases(tab) == [(17, 120)] and dark(tab) == "2,961,500"
  expect tab.texts(css("#water-left")) == ["0 of 120 MWh left"]
  for _ in 0..2 { tab.click(earlier) }
  expect releases(tab) == [(15, 120)] and dark(tab) == "2,941,000"
  expect tab.texts(css(".town h2")) == ["16:00"] and tab.value("Water in this hour") == "0"
}

test "under a lock only the open hours' water moves, and it stops at the lock" {
  tab = open_locked(14)
  tab.click(later)
  expect releases(tab) == opening_releases(7, 17)
  for _ in 0..3 { tab.click(earlier) }
  expect releases(tab) == opening_releases(7, 14)
  expect tab.is_disabled(earlier) and tab.is_focused(later)
  expect tab.texts(css("#row-hillcrest .turn"))[0] == "07:00–09:00"
  for _ in 0..2 { tab.click(later) }
  tab.click("Changes")
  expect tab.is_visible("No times have changed.") and tab.is_visible("Locked before 14:00")
}

test "a lock in the middle of a release splits it, and water that's all locked can't move" {
  tab = open_locked(18)
  expect tab.is_disabled(earlier)
  tab.click(later)
  expect levels(tab, "release", [16, 17, 18, 19, 20]) == [30, 60, 0, 50, 20]
  pick(tab, 21)
  tab.click("Lock before 21:00")
  expect tab.is_disabled(earlier) and tab.is_disabled(later)
}

test "a move takes the curve that a search has reached, and ends the search" {
  tab = open_tab("/")
  tab.click("Spend it for me")
  wait(100ms)
  found = releases(tab)
  expect found != opening_releases(7, 16)
  tab.click(earlier)
  wait(2s)
  expect releases(tab) == found.map(((hour, mw)) => (hour - 1, mw))
  expect tab.is_enabled("Spend it for me") and tab.count(css(".toast")) == 0
  tab.click("Undo")
  expect releases(tab) == opening_releases(7, 16) and tab.is_disabled("Undo")
}

// Measuring the button makes this run in Chromium, which won't focus one that's disabled.
test "the focus can go to a button that the same press has enabled" {
  tab = open_tab("/")
  expect tab.bounding_box(later).width > 0.0
  tab.press_in("Water at 00:00", "up")
  tab.press_in("Water at 22:00", "up")
  tab.press_in(later, "enter")
  expect tab.is_disabled(later) and tab.is_focused(earlier)
  tab.press("enter")
  expect tab.is_disabled(earlier) and tab.is_focused(later)
}

test "holding Enter is one press, so the water doesn't bounce off the end of the day" {
  tab = open_tab("/")
  for _ in 0..3 { tab.click(later) }
  tab.key_down("enter")
  for _ in 0..2 { tab.key_repeat("enter") }
  tab.key_up("enter")
  expect releases(tab) == opening_releases(11, 20)
}

test "a finger can press the buttons, which are clear of the chart on any screen" {
  tab = open_touch_tab()
  tab.resize(each(320, 390, 800, 1366), 1200)
  chart = tab.bounding_box(css("#water"))
  for button in [earlier, later] {
    box = tab.bounding_box(button)
    expect not box.overlaps(chart) and box.width >= 44.0 and box.height >= 24.0
  }

  tab.tap(later)
  expect releases(tab) == opening_releases(8, 17)
  tab.tap(earlier)
  expect releases(tab) == opening_releases(7, 16)
}
