import test_tabs { BrowserTab, css, open_tab, wait }
import ./gestures { Hand, enter_level, levels, open_touch_tab, stroke }

with test_tabs

// Eight blocks with 49% of 710 MW are off. The five that come back have 32%, and surge by 30% of
// that.
test "the sum for the period that falls short" {
  tab = open_tab("/")
  expect tab.texts(css(".ledger h2")) == ["The sum for 19:00–19:30"]
  expect tab.texts(css("#surge *")) == ["+ Restart surge", "68.16 MW"]
  expect tab.texts(css("#shed *")) == ["− 8 blocks off", "347.9 MW"]
  expect tab.texts(css("#result *")) == ["= Still short", "10.26 MW"]
  expect tab.has_text(css("#queue"), "Nobody else can go off.")
}

test "the sum for the first outage, and who's next" {
  tab = open_tab("/")
  tab.focus("Demand at 07:00")
  expect ["Demand", "Supply", "Water"].map(curve => tab.value("{curve} in this hour"))
    == ["530", "480", "20"]
  expect tab.texts(css("#shed *")) == ["− 1 block off", "31.8 MW"]
  expect tab.texts(css("#result *")) == ["= To spare", "1.8 MW"]
  expect tab.texts(css("#queue"))
    == ["Next in line: Northgate (0 min), Orchard (0 min), College (0 min)."]
}

// 710 + 12.78 − 400 − 20 − 305.3 leaves 2.52 MW to spare.
test "the sum for 19:30 adds up" {
  tab = open_tab("/")
  tab.type("Time of day", "39")
  expect tab.texts(css("#surge dd, #shed dd, #result dd")) == ["12.78 MW", "305.3 MW", "2.52 MW"]
}

test "a typed level is exact, and one that's too high is explained" {
  tab = open_tab("/")
  enter_level(tab, "Supply", "437")
  enter_level(tab, "Demand", "9000")
  expect levels(tab, "supply", [19]) == [437] and tab.value("Demand in this hour") == "800"
  expect tab.is_visible("Demand can be from 0 to 800 MW, so it's now 800 MW.")
}

test "typing more water than there is releases what's left" {
  tab = open_tab("/")
  tab.type("Stored water", "250")
  enter_level(tab, "Water", "100")
  expect tab.value("Water in this hour") == "30"
  expect tab.is_visible("The reservoir only has enough for 30 MW in this hour.")
}

test "what isn't a number changes nothing" {
  tab = open_tab("/")
  enter_level(tab, "Supply", each("", "lots", "4.5"))
  expect levels(tab, "supply", [19]) == [400] and tab.is_disabled("Undo")
  expect tab.is_visible("That isn't a whole number, so it's still 400 MW.")
}

test "a touch doesn't enter the start of something that isn't a number" {
  tab = open_touch_tab()
  tab.type("Supply in this hour", "4.5")
  stroke(tab, :finger, "Time of day", [(20.0, 5.0)])
  expect tab.value("Supply in this hour") == "480" and tab.is_disabled("Undo")
}

test "a field follows the plan once its level has been entered" {
  tab = open_tab("/")
  enter_level(tab, "Supply", "437")
  tab.click("Undo")
  expect tab.value("Supply in this hour") == "400" and tab.is_disabled("Undo")
}

test "a level that's left half typed goes to the hour that it was typed for" {
  tab = open_tab("/")
  tab.type("Supply in this hour", "555")
  tab.focus("Demand at 07:00")
  expect levels(tab, "supply", [7, 19]) == [480, 555]
}

test "late in the day, those with the fewest minutes are next" {
  tab = open_tab("/")
  tab.focus("Demand at 23:00")
  expect tab.texts(css("#queue"))
    == ["Next in line: Riverside (120 min), Saltmarsh (120 min), Old Town (150 min)."]
}

// Market's turn has just ended early, and it rests until 19:30. Saltmarsh goes off at 18:00.
test "a block that has just got its power back isn't next in line" {
  tab = open_tab("/")
  tab.type("Time of day", "35")
  expect tab.texts(css("#tile-market small")) == ["Back, surging"]
  expect tab.texts(css("#queue"))
    == ["Next in line: Saltmarsh (0 min), College (60 min), Orchard (90 min)."]
}

test "a typed level isn't lost when a finger picks another time" {
  tab = open_touch_tab()
  tab.type("Supply in this hour", "555")
  stroke(tab, :finger, "Time of day", [(20.0, 5.0)])
  expect tab.texts(css(".ledger h2")) == ["The sum for 01:30–02:00"]
  expect levels(tab, "supply", [1, 19]) == [480, 555]
}

test "whatever changes the hour, a typed level is saved for its own hour and no other" {
  target = each(css("#power"), css("#water"), css("#worth-0"), css(".overlay"), "Time of day")
  hand = each(Hand.all)
  tab = if hand == :finger { open_touch_tab() } else { open_tab("/") }
  hours = List.filled_by(24, hour => hour)
  var expected = levels(tab, "supply", hours)
  expected[19] = 555

  tab.type("Supply in this hour", "555")
  stroke(tab, hand, target, [(10.0, 10.0)])
  expect tab.value("Supply in this hour") == "480"
  tab.reload()
  expect levels(tab, "supply", hours) == expected
}

fn covers_a_field(tab: BrowserTab) -> Bool {
  fields = tab.bounding_boxes(css(".ledger input"))
  expect fields.size == 3
  tab.bounding_boxes(css(".toast")).any(notice => fields.any(field => notice.overlaps(field)))
}

test "the notice about a mistyped level leaves the fields clear on a laptop" {
  tab = open_tab("/")
  tab.resize(1366, 768)
  enter_level(tab, "Demand", "712.5")
  wait(1s)
  expect tab.is_visible("That isn't a whole number, so it's still 710 MW.")
  expect not covers_a_field(tab)
}

// Notices stay put while the page scrolls, so they have to keep out of the fields' whole column.
test "on any screen, notices are never above or below a field, and are all in view" {
  (width, height) = each((1920, 1080), (1366, 768), (1088, 600), (800, 600), (390, 800), (320, 568))
  tab = open_tab("/")
  tab.resize(width, height)
  enter_level(tab, "Demand", "9000")
  enter_level(tab, "Supply", "lots")
  tab.press_in("Next day", "enter")
  wait(1s)
  (notices, fields) = (tab.bounding_boxes(css(".toast")), tab.bounding_boxes(css(".ledger input")))
  expect notices.size == 3 and not tab.overflows_horizontally(css(".toast"))
  for notice in notices {
    expect fields.all(
      field => notice.x + notice.width <= field.x or field.x + field.width <= notice.x
    )
    expect notice.x >= 0.0 and notice.x + notice.width <= F64(width)
    expect notice.y >= 0.0 and notice.y + notice.height <= F64(height)
  }
}
