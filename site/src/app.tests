import test_tabs { css, open_tab }
import ./rules/town { Block }
import ./views/gestures { enter_level, load_scenario }

with test_tabs

test "the page opens on a shortage, and an ordinary day has none" {
  tab = open_tab("/")
  expect tab.texts(css("#short")) == ["30 min"] and tab.count(css("rect.short")) == 1
  load_scenario(tab, "Ordinary day")
  expect tab.texts(css(".totals dd")) == ["0", "person-hours", "0 min", "every period is covered"]
  expect tab.count(css("rect.off")) == 0 and tab.count(css("rect.served")) == 48
}

test "the README's example works as it's shown" {
  tab = open_tab("/")
  expect tab.texts(css("#dark, #short, .ledger h2, #shed dt, #result dd"))
    == ["1,454,500", "30 min", "The sum for 19:00–19:30", "− 8 blocks off", "10.26 MW"]
  expect tab.value("Water in this hour") == "20"

  enter_level(tab, "Water", "60")
  expect tab.texts(css("#at-risk, #water-left"))
    == ["every period is covered", "80 of 360 MWh left"]

  expect tab.texts(css("#best-next"))
    == ["22:00 is the best hour for more water. Adding 40 MWh spares 55,500 person-hours."]
  tab.click("Release it")
  expect tab.texts(css("#dark")) == ["1,399,000"]

  tab.click("List")
  rows = tab.texts(css("tbody tr"))
  expect rows[0] == "Hillcrest 27,000 07:00–09:00, 19:00–21:00 240"
  expect rows[5] == "Hospital 18,000 Protected 0"
}

test "the page fits a phone" {
  tab = open_tab("/")
  tab.resize(360, 740)
  expect not tab.overflows_horizontally(css("html"))
  tab.click("List")
  expect not tab.overflows_horizontally(css("html"))
}

test "Escape closes the menu of scenarios" {
  tab = open_tab("/")
  tab.click("Scenarios")
  expect tab.is_visible("Drought")
  tab.press("escape")
  expect not tab.is_visible("Drought")
}

test "with every block protected, nobody goes off and the whole gap is marked" {
  tab = open_tab("/")
  for block in Block.all {
    if block is not :hospital | :waterworks { tab.click("Protect {block.label}") }
  }

  expect tab.texts(css("#dark, #short")) == ["0", "12 h"]
  expect tab.texts(css("#shortfalls b")) == ["Still short 07:00–11:00, 15:00–23:00,"]
}

test "the page survives random use" {
  set_time_limit(120s)
  open_tab("/").run_random_steps(80)
}

// For half an hour, 10.26 of 430.26 MW is missing, and 216,000 people are connected.
test "a shortfall's share of the people is counted as at risk" {
  expect open_tab("/").texts(css("#at-risk")) == ["2,576 person-hours at risk"]
}
