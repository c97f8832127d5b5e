import test_tabs { BrowserTab, css, open_tab, wait }
import ./gestures { enter_level }

with test_tabs

// Eight blocks with 49% of 710 MW are off. The five that come back have 32%, and surge by 30% of
// that.
test "the sum for the period that falls short" {
  tab = open_tab("/")
  expect tab.texts(css(".ledger h2")) == ["The sum for 19:00–19:30"]
  expect tab.texts(css("#surge *")) == ["+ Restart surge", "68.16 MW"]
  expect tab.texts(css("#shed *")) == ["− 8 blocks off", "347.9 MW"]
  expect tab.texts(css("#result *")) == ["= Still short", "10.26 MW"]
  expect tab.has_text(css("#queue"), "Nobody else can go off.")
}

test "the sum for the first outage, and who's next" {
  tab = open_tab("/")
  tab.focus("Demand at 07:00")
  expect ["Demand", "Supply", "Water"].map(curve => tab.value("{curve} in this hour"))
    == ["530", "480", "20"]
  expect tab.texts(css("#shed *")) == ["− 1 block off", "31.8 MW"]
  expect tab.texts(css("#result *")) == ["= To spare", "1.8 MW"]
  expect tab.texts(css("#queue"))
    == ["Next in line: Northgate (0 min), Orchard (0 min), College (0 min)."]
}

// 710 + 12.78 − 400 − 20 − 305.3 leaves 2.52 MW to spare.
test "the sum for 19:30 adds up" {
  tab = open_tab("/")
  tab.type("Time of day", "39")
  expect tab.texts(css("#surge dd, #shed dd, #result dd")) == ["12.78 MW", "305.3 MW", "2.52 MW"]
}

test "late in the day, those with the fewest minutes are next" {
  tab = open_tab("/")
  tab.focus("Demand at 23:00")
  expect tab.texts(css("#queue"))
    == ["Next in line: Riverside (120 min), Saltmarsh (120 min), Old Town (150 min)."]
}

// Market's turn has just ended early, and it rests until 19:30. Saltmarsh goes off at 18:00.
test "a block that has just got its power back isn't next in line" {
  tab = open_tab("/")
  tab.type("Time of day", "35")
  expect tab.texts(css("#tile-market small")) == ["Back, surging"]
  expect tab.texts(css("#queue"))
    == ["Next in line: Saltmarsh (0 min), College (60 min), Orchard (90 min)."]
}

fn covers_a_field(tab: BrowserTab) -> Bool {
  fields = tab.bounding_boxes(css(".ledger input"))
  expect fields.size == 3
  tab.bounding_boxes(css(".toast")).any(notice => fields.any(field => notice.overlaps(field)))
}

test "the notice about a mistyped level leaves the fields clear on a laptop" {
  tab = open_tab("/")
  tab.resize(1366, 768)
  enter_level(tab, "Demand", "712.5")
  wait(1s)
  expect tab.is_visible("That isn't a whole number, so it's still 710 MW.")
  expect not covers_a_field(tab)
}

// Notices stay put while the page scrolls, so they have to keep out of the fields' whole column.
test "on any screen, notices are never above or below a field, and are all in view" {
  (width, height) = each((1920, 1080), (1366, 768), (1088, 600), (800, 600), (390, 800), (320, 568))
  tab = open_tab("/")
  tab.resize(width, height)
  enter_level(tab, "Demand", "9000")
  enter_level(tab, "Supply", "lots")
  tab.press_in("Next day", "enter")
  wait(1s)
  (notices, fields) = (tab.bounding_boxes(css(".toast")), tab.bounding_boxes(css(".ledger input")))
  expect notices.size == 3 and not tab.overflows_horizontally(css(".toast"))
  for notice in notices {
    expect fields.all(
      field => notice.x + notice.width <= field.x or field.x + field.width <= notice.x
    )
    expect notice.x >= 0.0 and notice.x + notice.width <= F64(width)
    expect notice.y >= 0.0 and notice.y + notice.height <= F64(height)
  }
}
