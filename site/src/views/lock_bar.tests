import json
import test_tabs { BrowserTab, css, open_tab, wait }
import ../rules/scenarios { Scenario }
import ./gestures {
  drag, levels, lock_before, open_locked, open_touch_tab, pick, save_text, saved_text, stroke,
}

with test_tabs

fn status(tab: BrowserTab) -> Text { tab.texts(css("#lock-status"))[0] }

fn disabled_fields(tab: BrowserTab) -> Int {
  ["Demand", "Supply", "Water"].count(curve => tab.is_disabled("{curve} in this hour"))
}

test "the button follows the hour, and locks the earlier ones without changing a turn" {
  tab = open_tab("/")
  figures = tab.texts(css(".turn, .minutes, .totals dd"))
  expect status(tab) == "Not locked" and not tab.is_visible("Unlock")
  tab.type("Time of day", "29")
  tab.click("Lock before 14:00")
  expect status(tab) == "Locked before 14:00" and tab.is_visible("Unlock")
  expect tab.texts(css(".turn, .minutes, .totals dd")) == figures
  expect tab.is_enabled("Lock before 14:00") and disabled_fields(tab) == 0
  tab.type("Time of day", "27")
  expect tab.is_disabled("Lock before 13:00") and disabled_fields(tab) == 3
}

test "a lock at midnight leaves every hour open" {
  tab = open_locked(0)
  expect status(tab) == "Locked before 00:00" and disabled_fields(tab) == 0
}

test "locking and unlocking are each one step, and a lock outlasts a reload" {
  tab = open_locked(14)
  lock_before(tab, 16)
  tab.click("Unlock")
  for earlier in ["Locked before 16:00", "Locked before 14:00", "Not locked"] {
    tab.click("Undo")
    expect status(tab) == earlier
  }

  expect tab.is_disabled("Undo")
  tab.click("Redo")
  tab.reload()
  expect status(tab) == "Locked before 14:00"
}

test "a scenario and the next day start unlocked" {
  tab = open_locked(14)
  for label in each(["Scenarios", "Evening breakdown"][..], ["Next day"][..]) { tab.click(label) }
  expect status(tab) == "Not locked"
}

test "a plan that was saved before there were locks opens unlocked" {
  tab = open_locked(14)
  text = json.encode(Scenario.drought.plan())
  expect not text.contains("lock")
  save_text(tab, text)
  tab.reload()
  expect status(tab) == "Not locked" and tab.texts(css("#water-left")) == ["120 of 120 MWh left"]
}

test "the keys can lock and unlock, and the focus isn't lost" {
  tab = open_tab("/")
  tab.focus("Time of day")
  tab.press("tab")
  tab.press("enter")
  expect status(tab) == "Locked before 19:00"
  tab.press("shift+tab")
  tab.press("enter")
  expect status(tab) == "Not locked" and tab.is_focused("Lock before 19:00")
}

test "the keys and the clock go through locked hours, and change only open ones" {
  tab = open_locked(14)
  curve = each("Demand", "Supply", "Water")
  saved = saved_text(tab)
  tab.press_in("{curve} at 14:00", "left")
  for key in ["up", "pageup", "down", "pagedown", "up"] { tab.press(key) }
  expect tab.texts(css(".town h2")) == ["13:00"] and saved_text(tab) == saved
  tab.click("Play the day")
  wait(1s)
  expect tab.texts(css(".town h2")) == ["14:00"]
  tab.press_in("{curve} at 14:00", "up")
  expect saved_text(tab) != saved
}

test "a sweep and a drag with Shift move only the open hours" {
  tab = open_locked(14)
  drag(tab, "#power", [(10, 510), (16, 210)])
  expect levels(tab, "supply", [10, 11, 12, 13, 14, 15, 16, 17])
    == [510, 560, 580, 580, 310, 260, 210, 400]
  tab.key_down("shift")
  drag(tab, "#water", [(17, 60), (17, 0)])
  expect levels(tab, "release", [7, 8, 9, 16, 17, 18, 19]) == [20, 40, 20, 0, 0, 0, 0]
  expect tab.texts(css("#water-left")) == ["280 of 360 MWh left"]
}

test "a smaller store shrinks the open hours alone, and stops at the locked water" {
  tab = open_locked(14)
  hours = [7, 8, 9, 16, 17, 18, 19]
  tab.type("Stored water", "150")
  expect levels(tab, "release", hours) == [20, 40, 20, 13, 26, 21, 8]
  expect tab.texts(css("#water-left")) == ["2 of 150 MWh left"]
  for _ in 0..2 {
    tab.type("Stored water", "0")
    expect levels(tab, "release", hours) == [20, 40, 20, 0, 0, 0, 0]
    expect tab.texts(css("#water-left")) == ["0 of 80 MWh left"]
      and tab.value("Stored water") == "80"
  }

  expect tab.texts(css("#dark, #shortfalls b")) == ["1,550,000", "Still short 19:00–20:30,"]
}

test "a finger that pulls the store past the locked water leaves it at exactly that" {
  tab = open_touch_tab()
  tab.resize(390, 2400)
  tab.press_in("Water at 03:00", "up")
  pick(tab, 14)
  tab.tap("Lock before 14:00")
  stroke(tab, :finger, "Stored water", [60.0, 30.0, 12.0, 1.0].map(x => (x, 8.0)))
  expect tab.texts(css("#water-left")) == ["0 of 85 MWh left"] and tab.value("Stored water") == "90"
  tab.reload()
  expect tab.texts(css("#water-left")) == ["0 of 85 MWh left"]
}

test "a lock from another tab stops a search" {
  (first, second) = (open_tab("/"), open_tab("/"))
  first.click("Spend it for me")
  lock_before(second, 20)
  saved = saved_text(second)
  wait(2s)
  expect first.value("Supply in this hour") == "400" and disabled_fields(first) == 3
  pick(first, 21)
  expect saved_text(first) == saved and first.count(css(".toast")) == 0
}

test "a lock in the middle of a search stops it, so the locked hours stay" {
  tab = open_tab("/")
  tab.click("Spend it for me")
  wait(100ms)
  tab.click("Lock before 19:00")
  turns = tab.texts(css(".turn, #water-left"))
  wait(2s)
  expect tab.texts(css(".turn, #water-left")) == turns and status(tab) == "Locked before 19:00"
}

fn turns_of(tab: BrowserTab, block: Str) -> List<Text> { tab.texts(css("#row-{block} .turn")) }

fn surge_at(tab: BrowserTab, hour: Int) -> Text {
  pick(tab, hour)
  tab.texts(css("#surge dd"))[0]
}

test "a block that's protected in the middle of a turn keeps that turn, up to the lock" {
  tab = open_locked(8)
  tab.click("Protect Hillcrest")
  expect tab.texts(css("#row-hillcrest :is(.turn, .note)")) == ["07:00–08:00", "Then protected"]
  expect turns_of(tab, "orchard")[0] == "08:00–10:00" and tab.texts(css("#dark")) == ["1,480,000"]
  tab.type("Time of day", "15")
  expect tab.texts(css("#tile-hillcrest small")) == ["Off until 08:00"]
  expect surge_at(tab, 8) == "10.17 MW" and tab.texts(css("#tile-hillcrest small")) == ["Protected"]
  tab.click("Download CSV")
  expect tab.downloads()[0].text().lines().filter(line => line.contains("Hillcrest"))
    == ["07:00,08:00,Outage,Hillcrest,27000,"]
  tab.click("List")
  row = css("tbody tr:first-child > *")
  expect tab.texts(row) == ["Hillcrest", "27,000", "07:00–08:00, then protected", "60"]
  tab.click("Unlock")
  expect tab.texts(row) == ["Hillcrest", "27,000", "Protected", "0"]
  expect tab.texts(css("#dark")) == ["1,442,000"]
}

test "the town and the sum show a locked hour under the terms and protection that it had" {
  tab = open_locked(14)
  tab.type("Time of day", each("18", "27"))
  shown = css("#people-off, .ledger :is(dt, dd, p), .is-dark b, .is-surging b, .is-guarded b")
  before = tab.texts(shown)
  for block in ["Hospital", "Midtown", "Northgate"] { tab.click("Protect {block}") }
  tab.type("Restart surge", "0")
  tab.type("Rest after a turn", "240")
  expect tab.texts(shown) == before
  expect tab.count(css(".surges")) == 4
}

fn open_twice_replanned() -> BrowserTab {
  tab = open_locked(16)
  for (turn, surge, dark) in [("60", "60", "1,284,500"), ("180", "0", "1,294,500")] {
    if turn == "180" { lock_before(tab, 20) }
    tab.type("Longest turn", turn)
    tab.type("Restart surge", surge)
    expect turns_of(tab, "hillcrest")[0] == "07:00–09:00"
      and turns_of(tab, "midtown")[0] == "15:00–16:00"
    expect [9, 16].map(hour => surge_at(tab, hour)) == ["9.9 MW", "69.6 MW"]
    expect tab.texts(css("#dark")) == [dark]
  }

  tab
}

test "each locked hour keeps its terms through a later lock, and a reload" {
  tab = open_twice_replanned()
  if each(false, true) { tab.reload() }
  expect turns_of(tab, "market") == ["16:00–17:00", "19:00–22:00"]
  expect [9, 16].map(hour => surge_at(tab, hour)) == ["9.9 MW", "69.6 MW"]
  expect tab.texts(css("#dark, #short, #at-risk"))
    == ["1,294,500", "2 h 30 min", "175,082 person-hours at risk"]
}

test "unlocking takes the latest terms, and so does the next day, with the day as it went" {
  tab = open_twice_replanned()
  tab.click("Unlock")
  expect tab.texts(css("#dark, #at-risk")) == ["1,383,000", "every period is covered"]
  tab.click("Undo")
  tab.click("Next day")
  expect status(tab) == "Not locked"
  expect tab.texts(css(".settings b")) == ["120 MWh", "+0%", "3 h", "2 h"]
  expect tab.texts(css("#row-hillcrest :is(.turn, .minutes)")) == ["16:00–19:00", "360 minutes off"]
  expect tab.texts(css("#dark")) == ["1,556,000"]
}

// The slider moves in tens, so it comes back to where it was. Measuring it makes this run in
// Chromium, whose own slider decides whether that's a change.
test "the keys can take the store down to the locked water, and that's saved" {
  tab = open_tab("/")
  tab.resize(1280, 1200)
  expect tab.bounding_box("Stored water").width > 0.0
  tab.press_in("Water at 03:00", "up")
  lock_before(tab, 14)
  tab.type("Stored water", "90")
  tab.press_in("Stored water", each("left", "home"))
  expect tab.texts(css("#water-left")) == ["0 of 85 MWh left"]
  tab.reload()
  expect tab.texts(css("#water-left")) == ["0 of 85 MWh left"]
}
