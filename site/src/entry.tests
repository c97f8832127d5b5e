import test_tabs { css, open_tab }
import ./views/gestures { levels, open_phone, pick }

with test_tabs

// Entering the level shortens the advice, which moves the timetable up by a row. Measuring the name
// makes this run in Chromium, where there's a layout to move.
test "a press on a block's name counts after a level is typed" {
  tab = open_tab("/")
  tab.resize(1280, 720)
  pick(tab, 22)
  tab.type("Water in this hour", "120")
  expect tab.bounding_box("Protect Northgate").height > 0.0
  tab.click("Protect Northgate")
  expect tab.texts(css(".protected button")) == ["Northgate", "Waterworks", "Hospital"]
  expect tab.texts(css("#dark, #at-risk")) == ["1,314,000", "16,054 person-hours at risk"]
  for figure in ["1,382,500", "1,454,500"] {
    tab.click("Undo")
    expect tab.texts(css("#dark")) == [figure]
  }
}

// Entering the level takes away the line about the shortfall, which moves the lock up.
test "a tap on the lock counts after a level is typed" {
  tab = open_phone()
  tab.type("Water in this hour", "60")
  tab.scroll_by(css(".ledger h2"), 0.0, tab.bounding_box(css("#shortfalls")).y - 100.0)
  expect (tab.bounding_box(css("#shortfalls")).y - 100.0).abs() < 1.0
  tab.tap("Lock before 19:00")
  expect tab.texts(css("#lock-status")) == ["Locked before 19:00"]
  expect levels(tab, "release", [19]) == [60]
  expect tab.texts(css("#at-risk")) == ["every period is covered"]
  tab.click("Changes")
  expect tab.is_visible("No times have changed.")
}
