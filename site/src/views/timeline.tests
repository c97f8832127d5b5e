import test_tabs { BoundingBox, BrowserTab, css, open_tab }
import ../rules/town { Block }
import ./gestures { lock_before, open_scenario }

with test_tabs

// At 07:00, 530 MW is wanted and 500 MW is available. Hillcrest's 6% is 31.8 MW, which is enough.
// At 08:00 the gap is 45 MW, so Northgate joins it.
test "the morning's first turns go to the first blocks in the list" {
  tab = open_tab("/")
  expect tab.texts(css("#row-hillcrest .turn"))[0] == "07:00–09:00"
  expect tab.texts(css("#row-northgate .turn"))[0] == "08:00–10:00"
  expect tab.count(css("#row-hospital .turn")) == 0
}

test "protecting a block hands its turn to the next, and can be taken back" {
  tab = open_tab("/")
  tab.click("Protect Hillcrest")
  expect tab.count(css("#row-hillcrest .turn")) == 0
  expect tab.texts(css("#row-hillcrest .minutes")) == ["0 minutes off"]
  expect tab.texts(css("#row-northgate .turn"))[0] == "07:00–09:00"
  tab.click("Protect Hillcrest")
  expect tab.texts(css("#row-hillcrest .turn"))[0] == "07:00–09:00"
}

test "a period that falls short is marked across the timetable" {
  tab = open_tab("/")
  expect tab.attribute(css(".shortfall"), "aria-label") == "Short 19:00–19:30"
}

test "each block's minutes add up its turns" {
  tab = open_tab("/")
  expect tab.texts(css("#row-orchard .turn")) == ["09:00–10:30", "19:00–21:00"]
  expect tab.texts(css("#row-orchard .minutes")) == ["210 minutes off"]
}

test "turns, shortfalls and handles are drawn at their times" {
  tab = open_tab("/")
  day = tab.bounding_box(css("#power"))
  for (selector, from, to) in [("#row-saltmarsh .turn", 36, 40), (".shortfall", 38, 39)] {
    box = tab.bounding_box(css(selector))
    expect ((box.x - day.x) / day.width * 48.0).round() == F64(from)
    expect ((box.x + box.width - day.x) / day.width * 48.0).round() == F64(to)
  }

  dot = tab.bounding_box("Supply at 19:00")
  expect ((dot.x + dot.width / 2.0 - day.x) / day.width * 48.0).round() == 39.0
  expect (dot.y + dot.height / 2.0 - day.y - day.height / 2.0).abs() < 1.0
}

// The periods that each element spans, as it's laid out against a lane. On a phone, the timetable's
// lanes are narrower than the chart.
fn drawn_periods(
  tab: BrowserTab,
  selector: Str,
  lane: Str = "#row-docks .track",
) -> List<(Int, Int)> {
  day = tab.bounding_box(css(lane))
  tab.bounding_boxes(css(selector))
    .map(box => (edge_at(day, box.x), edge_at(day, box.x + box.width)))
}

fn edge_at(day: BoundingBox, x: F64) -> Int {
  ((x - day.x) / day.width * 48.0).round().to_int() else panic("the day has no width")
}

test "all six shortfalls of a cold snap are drawn at their times, down the whole timetable" {
  tab = open_scenario("Cold snap")
  tab.resize(each(1280, 390), 900)
  expected = [12, 14, 16, 19, 36, 38].map(number => (number, number + 1))
  expect drawn_periods(tab, ".shortfall") == expected
  expect drawn_periods(tab, "rect.short", lane: "#power") == expected
  height = tab.bounding_box(css(".timeline")).height
  expect tab.bounding_boxes(css(".shortfall")).all(box => box.height == height)
}

test "a shortfall that lasts is drawn as wide as it is" {
  tab = open_tab("/")
  for block in Block.all {
    if block is not :hospital | :waterworks { tab.click("Protect {block.label}") }
  }

  expect drawn_periods(tab, ".shortfall") == [(14, 22), (30, 46)]
}

test "turns of different lengths are drawn as long as they are" {
  tab = open_tab("/")
  expect tab.texts(css("#row-orchard .turn")) == ["09:00–10:30", "19:00–21:00"]
  expect drawn_periods(tab, "#row-orchard .turn") == [(18, 21), (38, 42)]
}

// The times that can be read on some turns, which are those whose text has a whole line to itself.
fn readable_times(tab: BrowserTab, turns: Str) -> List<Text> {
  (times, boxes) = (tab.texts(css("{turns} span")), tab.bounding_boxes(css("{turns} span")))
  var readable = List<Text>()
  for index, box in boxes {
    if box.height >= 18.0 { readable.push(times[index]) }
  }

  readable
}

test "Hillcrest's turns can be read on a laptop's screen" {
  tab = open_tab("/")
  tab.resize(1366, 768)
  expect readable_times(tab, "#row-hillcrest .turn") == ["07:00–09:00", "19:00–21:00"]
  expect not tab.overflows_horizontally(css("#row-hillcrest .turn span"))
}

// A scroll bar may take 17 pixels of the screen's 1366.
test "on a laptop, every turn of two hours or more shows all of its times" {
  set_time_limit(120s)
  tab = open_scenario("Drought")
  tab.resize(each(1366, 1349), 768)
  for minutes in 120..=240 by 30 {
    tab.type("Longest turn", "{minutes}")
    times = tab.texts(css(".turn"))
    var long = List<Text>()
    for index, (from, to) in drawn_periods(tab, ".turn") {
      if to - from >= 4 { long.push(times[index]) }
    }

    expect long.size > 0 and readable_times(tab, ".turn") == long
    for span in Set.of(long) {
      expect not tab.overflows_horizontally(css(".turn span", text: span))
    }
  }
}

test "on any screen, the times that a turn shows aren't cut off" {
  set_time_limit(5m)
  tab = open_scenario("Drought")
  tab.type("Longest turn", "240")
  for width in 700..=1920 by 61 {
    tab.resize(width, 768)
    for times in Set.of(readable_times(tab, ".turn")) {
      expect not tab.overflows_horizontally(css(".turn span", text: times))
    }
  }
}

test "the locked hours are hatched in every chart and the timeline, and have a padlock" {
  tab = open_tab("/")
  tab.resize(each(1366, 320), 900)
  lock_before(tab, 0)
  expect tab.count(css(".locked-hours, .locked")) == 0
  lock_before(tab, 14)
  for lane in ["#power", "#water", ".worths", ".overlay"] {
    expect drawn_periods(tab, "{lane} .locked-hours", lane: lane) == [(0, 28)]
    expect tab.is_visible(css("{lane} .locked-hours svg"))
  }

  expect tab.texts(css(".legend .locked")) == ["Locked"]
    and tab.count(css(".handle.locked")) == 3 * 14
  expect [13, 14].map(hour => tab.attribute("Supply at {hour}:00", "aria-valuetext") else "")
    == ["580 MW, locked", "560 MW"]
  expect not tab.overflows_horizontally(css("html"))
    and not tab.overflows_horizontally(css(".lock-bar"))
}
