import test_tabs { css, open_tab }

with test_tabs

// At 07:00, 530 MW is wanted and 500 MW is available. Hillcrest's 6% is 31.8 MW, which is enough.
// At 08:00 the gap is 45 MW, so Northgate joins it.
test "the morning's first turns go to the first blocks in the list" {
  tab = open_tab("/")
  expect tab.texts(css("#row-hillcrest .turn"))[0] == "07:00–09:00"
  expect tab.texts(css("#row-northgate .turn"))[0] == "08:00–10:00"
  expect tab.count(css("#row-hospital .turn")) == 0
}

test "protecting a block hands its turn to the next, and can be taken back" {
  tab = open_tab("/")
  tab.click("Protect Hillcrest")
  expect tab.count(css("#row-hillcrest .turn")) == 0
  expect tab.texts(css("#row-hillcrest .minutes")) == ["0 minutes off"]
  expect tab.texts(css("#row-northgate .turn"))[0] == "07:00–09:00"
  tab.click("Protect Hillcrest")
  expect tab.texts(css("#row-hillcrest .turn"))[0] == "07:00–09:00"
}

test "a period that falls short is marked across the timetable" {
  tab = open_tab("/")
  expect tab.attribute(css(".shortfall"), "aria-label") == "Short 19:00–19:30"
}

test "each block's minutes add up its turns" {
  tab = open_tab("/")
  expect tab.texts(css("#row-orchard .turn")) == ["09:00–10:30", "19:00–21:00"]
  expect tab.texts(css("#row-orchard .minutes")) == ["210 minutes off"]
}

test "turns, shortfalls and handles are drawn at their times" {
  tab = open_tab("/")
  day = tab.bounding_box(css("#power"))
  for (selector, from, to) in [("#row-saltmarsh .turn", 36, 40), (".shortfall", 38, 39)] {
    box = tab.bounding_box(css(selector))
    expect ((box.x - day.x) / day.width * 48.0).round() == F64(from)
    expect ((box.x + box.width - day.x) / day.width * 48.0).round() == F64(to)
  }

  dot = tab.bounding_box("Supply at 19:00")
  expect ((dot.x + dot.width / 2.0 - day.x) / day.width * 48.0).round() == 39.0
  expect (dot.y + dot.height / 2.0 - day.y - day.height / 2.0).abs() < 1.0
}
