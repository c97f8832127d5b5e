import test_tabs { BrowserTab, css, open_tab }
import ./gestures { enter_level, load_scenario, lock_before, open_locked, open_scenario, pick }

with test_tabs

test "the list has every block's times, and follows the plan" {
  tab = open_tab("/")
  tab.click("List")
  expect tab.count(css("tbody tr")) == 16
  expect tab.texts(css("tbody tr:first-child > *"))
    == ["Hillcrest", "27,000", "07:00–09:00, 19:00–21:00", "240"]
  load_scenario(tab, "Ordinary day")
  expect tab.texts(css("tbody tr:first-child > *")) == ["Hillcrest", "27,000", "No outage", "0"]
}

test "a shortfall is named under both forms of the timetable, until it's covered" {
  tab = open_tab("/")
  tab.click(each("Timeline", "List"))
  expect tab.texts(css("#shortfalls b")) == ["Still short 19:00–19:30,"]
  tab.press_in("Water at 19:00", "pageup")
  expect tab.count(css("#shortfalls")) == 0
}

test "the timetable can be downloaded" {
  tab = open_tab("/")
  tab.click("Download CSV")
  file = tab.downloads()[0]
  expect file.name == "outages-day-1.csv"
  expect file.text().lines()[1] == "07:00,09:00,Outage,Hillcrest,27000,"
}

// Riverside and Saltmarsh end the first day with the fewest minutes, at 120 each.
test "the next day starts with those who had the fewest minutes, and the water that was left" {
  tab = open_tab("/")
  tab.click("Next day")
  expect tab.texts(css(".outages h2")) == ["Outage timetable Day 2"]
  expect tab.texts(css("#minutes-heading")) == ["Minutes off in 2 days"]
  expect tab.texts(css("#water-left")) == ["120 of 120 MWh left"]
  expect tab.texts(css(".settings b")) == ["120 MWh", "+30%", "2 h", "2 h"]
  tab.type("Time of day", "14")
  expect tab.texts(css(".is-dark b")) == ["Riverside", "Saltmarsh"]
  tab.click("Undo")
  expect tab.texts(css(".outages h2")) == ["Outage timetable Day 1"]
}

test "the timeline counts every day's minutes, and the list only today's" {
  tab = open_tab("/")
  tab.click("Next day")
  tab.click("Protect Hillcrest")
  expect tab.texts(css("#row-hillcrest .minutes")) == ["240 minutes off"]
  tab.click("List")
  expect tab.texts(css("tbody tr:first-child > *")) == ["Hillcrest", "27,000", "Protected", "0"]
}

test "a shortfall that's all in locked hours is still named, with nothing to try" {
  tab = open_locked(19)
  expect tab.has_text(css("#shortfalls"), "Try more water")
  lock_before(tab, 20)
  expect tab.texts(css("#shortfalls"))
    == ["Still short 19:00–19:30, with every eligible block off."]
}

fn summary(tab: BrowserTab) -> Text { tab.texts(css("#changes"))[0] }

fn rows(tab: BrowserTab) -> List<List<Text>> {
  tab.texts(css("tbody tr > *")).chunks(4).map(cells => cells.map(cell => copy cell))
}

fn row_of(tab: BrowserTab, block: Str) -> List<Text>? {
  rows(tab).first_where(row => row[0] == block)
}

test "the changes are those since the latest lock, and outlast a reload" {
  tab = open_tab("/")
  tab.click("Changes")
  expect summary(tab) == "Lock the timetable to see what changes."
  tab.type("Time of day", "29")
  tab.click("Lock before 14:00")
  expect tab.texts(css("#dark, #changes")) == ["1,454,500", "No times have changed."]

  pick(tab, 22)
  enter_level(tab, "Supply", "400")
  expected: List<List<Text>> = [
    ["Eastfield", "28,000", "22:00–23:00", ""],
    ["Foundry", "21,000", "22:00–23:00", ""],
  ]
  for _ in 0..2 {
    expect tab.texts(css("#dark, #changes"))
      == ["1,503,500", "2 blocks, with 49,000 people, have new times."]
    expect tab.texts(css("th[scope=col]")) == ["Block", "People", "Newly off", "No longer off"]
    expect rows(tab) == expected
    tab.reload()
    tab.click("Changes")
  }

  lock_before(tab, 14)
  expect summary(tab) == "No times have changed." and rows(tab) == []
  tab.click("Undo")
  expect rows(tab) == expected
  tab.click("Unlock")
  expect summary(tab) == "Lock the timetable to see what changes." and rows(tab) == []
}

test "a generator that trips at the lock gives 13 blocks new times" {
  tab = open_locked(14)
  pick(tab, 14)
  enter_level(tab, "Supply", "450")
  tab.click("Changes")
  expect tab.texts(css("#dark, #at-risk, #shortfalls b"))
    == ["1,560,000", "16,490 person-hours at risk", "Still short 20:00–20:30,"]
  expect summary(tab) == "13 blocks, with 417,000 people, have new times."
  expect row_of(tab, "Midtown")
    == ["Midtown", "44,000", "14:00–15:00, 18:00–18:30", "16:00–17:00, 19:00–21:00"]
  expect row_of(tab, "Old Town") == ["Old Town", "35,000", "19:30–21:00", ""]
  expect row_of(tab, "Saltmarsh") is none

  tab.resize(each(320, 390), 740)
  expect not tab.overflows_horizontally(css("html"))
}

test "a block that's protected is no longer off for the rest of its turns" {
  tab = open_locked(8)
  tab.click("Protect Hillcrest")
  tab.click("Changes")
  expect row_of(tab, "Hillcrest") == ["Hillcrest", "27,000", "", "08:00–09:00, 19:00–21:00"]
}

test "a lock at midnight is enough to see what changes" {
  tab = open_scenario("Ordinary day")
  lock_before(tab, 0)
  pick(tab, 0)
  enter_level(tab, "Supply", "350")
  tab.press_in("Timeline", "end")
  expect summary(tab) == "1 block, with 27,000 people, has new times."
  expect rows(tab) == [["Hillcrest", "27,000", "00:00–01:00", ""]]
}
