import test_tabs { css, open_tab }
import ./gestures { lock_before, open_locked }

with test_tabs

test "the list has every block's times, and follows the plan" {
  tab = open_tab("/")
  tab.click("List")
  expect tab.count(css("tbody tr")) == 16
  expect tab.texts(css("tbody tr:first-child > *"))
    == ["Hillcrest", "27,000", "07:00–09:00, 19:00–21:00", "240"]
  tab.click("Scenarios")
  tab.click("Ordinary day")
  expect tab.texts(css("tbody tr:first-child > *")) == ["Hillcrest", "27,000", "No outage", "0"]
}

test "a shortfall is named under both forms of the timetable, until it's covered" {
  tab = open_tab("/")
  tab.click(each("Timeline", "List"))
  expect tab.texts(css("#shortfalls b")) == ["Still short 19:00–19:30,"]
  tab.press_in("Water at 19:00", "pageup")
  expect tab.count(css("#shortfalls")) == 0
}

test "the timetable can be downloaded" {
  tab = open_tab("/")
  tab.click("Download CSV")
  file = tab.downloads()[0]
  expect file.name == "outages-day-1.csv"
  expect file.text().lines()[1] == "07:00,09:00,Outage,Hillcrest,27000,"
}

// Riverside and Saltmarsh end the first day with the fewest minutes, at 120 each.
test "the next day starts with those who had the fewest minutes, and the water that was left" {
  tab = open_tab("/")
  tab.click("Next day")
  expect tab.texts(css(".outages h2")) == ["Outage timetable Day 2"]
  expect tab.texts(css("#minutes-heading")) == ["Minutes off in 2 days"]
  expect tab.texts(css("#water-left")) == ["120 of 120 MWh left"]
  expect tab.texts(css(".settings b")) == ["120 MWh", "+30%", "2 h", "2 h"]
  tab.type("Time of day", "14")
  expect tab.texts(css(".is-dark b")) == ["Riverside", "Saltmarsh"]
  tab.click("Undo")
  expect tab.texts(css(".outages h2")) == ["Outage timetable Day 1"]
}

test "the timeline counts every day's minutes, and the list only today's" {
  tab = open_tab("/")
  tab.click("Next day")
  tab.click("Protect Hillcrest")
  expect tab.texts(css("#row-hillcrest .minutes")) == ["240 minutes off"]
  tab.click("List")
  expect tab.texts(css("tbody tr:first-child > *")) == ["Hillcrest", "27,000", "Protected", "0"]
}

test "a shortfall that's all in locked hours is still named, with nothing to try" {
  tab = open_locked(19)
  expect tab.has_text(css("#shortfalls"), "Try more water")
  lock_before(tab, 20)
  expect tab.texts(css("#shortfalls"))
    == ["Still short 19:00–19:30, with every eligible block off."]
}
