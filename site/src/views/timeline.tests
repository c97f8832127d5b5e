import test_tabs { css, open_tab }

with test_tabs

// At 07:00, 530 MW is wanted and 500 MW is available. Hillcrest's 6% is 31.8 MW, which is enough.
// At 08:00 the gap is 45 MW, so Northgate joins it.
test "the morning's first turns go to the first blocks in the list" {
  tab = open_tab("/")
  expect tab.texts(css("#row-hillcrest .turn"))[0] == "07:00–09:00"
  expect tab.texts(css("#row-northgate .turn"))[0] == "08:00–10:00"
  expect tab.count(css("#row-hospital .turn")) == 0
}

test "protecting a block hands its turn to the next, and can be taken back" {
  tab = open_tab("/")
  tab.click("Protect Hillcrest")
  expect tab.count(css("#row-hillcrest .turn")) == 0
  expect tab.texts(css("#row-hillcrest .minutes")) == ["0 minutes off"]
  expect tab.texts(css("#row-northgate .turn"))[0] == "07:00–09:00"
  tab.click("Protect Hillcrest")
  expect tab.texts(css("#row-hillcrest .turn"))[0] == "07:00–09:00"
}

test "a period that falls short is marked across the timetable" {
  tab = open_tab("/")
  expect tab.attribute(css(".shortfall"), "aria-label") == "Short 19:00–19:30"
}
