import json
import test_tabs { css, open_tab, wait }
import ./views/gestures { aim, drag, levels }

with test_tabs

test "a whole sweep is one step to undo and redo" {
  tab = open_tab("/")
  expect tab.is_disabled("Undo") and tab.is_disabled("Redo")
  drag(tab, "#power", (0, 480), (2, 280))
  tab.click("Undo")
  expect levels(tab, "supply", [1, 2]) == [480, 480] and tab.is_disabled("Undo")
  tab.press("ctrl+shift+z")
  expect levels(tab, "supply", [1, 2]) == [380, 280]
}

test "Escape or Undo in the middle of a drag drops just that drag" {
  tab = open_tab("/")
  tab.click("Protect Docks")
  aim(tab, "#power", 2, 480)
  tab.pointer_down()
  aim(tab, "#power", 2, 200)
  tab.press(each("escape", "ctrl+z"))
  aim(tab, "#power", 3, 100)
  tab.pointer_up()
  expect levels(tab, "supply", [2, 3]) == [480, 480]
  expect tab.attribute("Protect Docks", "aria-pressed") == "true"
}

test "a change that changes nothing isn't a step" {
  tab = open_tab("/")
  tab.press_in("Water at 03:00", "down")
  expect tab.is_disabled("Undo")
}

test "loading a scenario can be undone" {
  tab = open_tab("/")
  tab.press_in("Demand at 19:00", "up")
  tab.click("Scenarios")
  tab.click("Heat wave")
  expect levels(tab, "demand", [19]) == [690]
  tab.press("ctrl+z")
  expect levels(tab, "demand", [19]) == [715]
}

test "the plan is still there after a reload" {
  tab = open_tab("/")
  tab.press_in("Water at 03:00", "pageup")
  tab.reload()
  expect levels(tab, "release", [3]) == [50]
}

test "two tabs share the plan, and neither can undo the other's work" {
  first = open_tab("/")
  second = open_tab("/")
  first.press_in("Water at 03:00", "pageup")
  second.press_in("Water at 04:00", "pageup")
  expect first.is_disabled("Undo")
  first.press_in("Water at 05:00", "pageup")
  expect levels(second, "release", [3, 4, 5]) == [50, 50, 20]
}

test "a saved plan that overdraws its reservoir isn't used" {
  tab = open_tab("/")
  text = json.encode(Scenario.breakdown.plan())
  tab.store(:local, "blackout-turns", text.replace(`"stored":360`, `"stored":240`))
  tab.reload()
  expect tab.texts(css("#water-left")) == ["0 of 240 MWh left"]
  tab.store(:local, "blackout-turns", text.replace(`"stored":360`, `"stored":239`))
  tab.reload()
  expect tab.texts(css("#water-left")) == ["120 of 360 MWh left"]
}

test "the search clears the shortfall, says what it did, and is one step to undo" {
  tab = open_tab("/")
  tab.click("Spend it for me")
  expect tab.is_disabled("Spend it for me")
  wait(2s)
  expect tab.texts(css("#dark, #short")) == ["1,319,000", "0 min"]
  expect tab.is_visible("Person-hours in the dark: 1,454,500 → 1,319,000. At risk: 2,576 → 0.")
  tab.click("Undo")
  expect tab.texts(css("#dark")) == ["1,454,500"] and tab.is_disabled("Undo")
}

test "the search says when it finds nothing" {
  tab = open_tab("/")
  tab.click("Scenarios")
  tab.click("Ordinary day")
  tab.click("Spend it for me")
  wait(2s)
  expect tab.is_visible("No better way to spend the water was found.")
}

test "Escape drops a search" {
  tab = open_tab("/")
  tab.click("Spend it for me")
  wait(100ms)
  tab.press("escape")
  wait(2s)
  expect tab.texts(css("#dark")) == ["1,454,500"] and not tab.is_disabled("Spend it for me")
}

test "a change in the middle of a search stops it, and isn't overwritten" {
  tab = open_tab("/")
  tab.click("Spend it for me")
  wait(100ms)
  tab.type("Stored water", "0")
  wait(2s)
  expect tab.texts(css("#water-left")) == ["0 of 0 MWh left"]
}

test "a saved plan whose minutes would overflow isn't used" {
  tab = open_tab("/")
  text = json.encode(Scenario.breakdown.plan())
  tab.store(:local, "blackout-turns", text.replace(`"minutes_off":0`, `"minutes_off":1000000000`))
  tab.reload()
  expect tab.texts(css("#row-hillcrest .minutes")) == ["1000000240 minutes off"]
  tab.store(
    :local,
    "blackout-turns",
    text.replace(`"minutes_off":0`, `"minutes_off":72057594037927935`),
  )
  tab.reload()
  expect tab.texts(css("#row-hillcrest .minutes")) == ["240 minutes off"]
}
