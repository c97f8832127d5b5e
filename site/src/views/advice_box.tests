import test_tabs { BrowserTab, css, open_tab, wait }
import ../rules/lock
import ../rules/samples { flat_plan }
import ../rules/scenarios { Scenario }
import ./gestures {
  enter_level, hours_where, levels, lock_before, marked_hours, open_locked, open_plan,
  open_scenario, stroke, tip,
}

with test_tabs

fn advice_of(tab: BrowserTab) -> List<Text> { tab.texts(css("#best-next, #best-released")) }

test "the best hour's water takes what it promised off the total" {
  tab = open_tab("/")
  expect tab.texts(css("#dark")) == ["1,454,500"]
  expect tab.texts(css("#best-next"))
    == ["22:00 is the best hour for more water. Adding 40 MWh spares 55,500 person-hours."]
  expect tab.attribute(css(".best"), "id") == "worth-22"
  tab.click("Release it")
  expect levels(tab, "release", [22]) == [40]
  expect tab.texts(css("#dark")) == ["1,399,000"]
}

// With 690 MW for a demand of 710, Hillcrest's 27,000 people are off for the hour. That's all,
// since the next hour has room for the surge.
test "one small gap makes its hour the best, before and after the water goes there" {
  tab = open_scenario("Ordinary day")
  expect tab.texts(css("#best-next")) == ["Nobody loses power, so no more water is needed."]
  tab.press_in("Supply at 19:00", "pagedown")
  expect tab.attribute(css("#worth-19"), "data-tip")
    == "19:00. Adding 40 MWh spares 27,000 person-hours."
  expect tab.attribute(css("#worth-18"), "data-tip") == "18:00. Adding 40 MWh spares nobody."
  tab.click("Release more at 19:00")
  expect tab.texts(css("#dark")) == ["0"]
  expect tab.texts(css("#best-released"))
    == ["Of the water that's released, 19:00 does the most. It spares 27,000 person-hours."]
}

test "the day after the last of the water, the advice is to store some" {
  tab = open_tab("/")
  for _ in 0..3 { tab.click("Release it") }
  tab.click("Next day")
  expect advice_of(tab)
    == ["The reservoir is empty. Raise the stored water to fill it.", "None is released."]
}

test "the advice only asks for what can be done" {
  (supply, stored, released) = (each(300, 480, 500), each(0, 5, 100), each(0, 5, 100))
  plan = flat_plan(supply, stored: stored).with_release(3, released)
  tab = open_plan(plan)
  text = advice_of(tab).join(" ").lower_ascii()
  if text.contains("lower one hour") { expect plan.reservoir.released() > 0 }
  if ["draw", "press a bar", "adding"].any(word => text.contains(word)) {
    expect plan.reservoir.left() > 0
  }

  expect text.contains("is empty") == (stored == 0 and supply < 500)
}

test "when the last of the water is too little to spare anyone, the advice is to draw" {
  tab = open_scenario("Ordinary day")
  enter_level(tab, "Supply", "690")
  tab.type("Stored water", "10")
  expect tab.texts(css("#dark")) == ["27,000"]
  expect advice_of(tab) == [
    "No single lot of water would spare anyone. Try drawing several hours.",
    "None is released yet. Draw on the water chart, or press a bar.",
  ]
}

// Every period is covered, and there's only 10 MWh to spend.
fn open_tight_heat_wave() -> BrowserTab {
  tab = open_scenario("Heat wave")
  for (slider, amount) in [
    ("Stored water", 10), ("Longest turn", 150), ("Rest after a turn", 240),
  ] {
    tab.type(slider, "{amount}")
  }

  tab
}

test "water that would make a covered day fall short isn't advised" {
  tab = open_tight_heat_wave()
  expect tab.texts(css("#short")) == ["0 min"]
  expect tab.texts(css("#best-next"))
    == ["Every hour that would spare anyone worsens the shortfall. Try drawing several hours."]
  expect tab.is_disabled("Release it") and tab.count(css(".best")) == 0
  sparing =
    hours_where(hour => tip(tab, hour).contains("spares") and not tip(tab, hour).contains("nobody"))
  expect sparing == [11, 14] and sparing.all(hour => marked_hours(tab).has(hour))
}

test "a cold snap's best hours leave its shortfall as it was" {
  tab = open_scenario("Cold snap")
  expect tab.texts(css("#best-next"))
    == ["22:00 is the best hour for more water. Adding 40 MWh spares 24,500 person-hours."]
  tab.click("Release it")
  expect tab.texts(css("#dark, #short, #at-risk"))
    == ["2,066,000", "3 h", "237,260 person-hours at risk"]
  expect tab.texts(css("#best-next"))
    == ["21:00 is the best hour for more water. Adding 40 MWh spares 67,500 person-hours."]
}

// The minutes that are short and the person-hours at risk, as they're shown under "Still short".
fn shown_shortfall(tab: BrowserTab) -> (Int, Int) {
  figure = tab.texts(css("#at-risk"))[0].cut(' ').0
  at_risk = if figure == "every" {
    0
  } else {
    figure.replace(",", "").to_int() else panic("{figure}")
  }

  (30 * tab.count(css(".falls-short")), at_risk)
}

test "however often the advice is taken, neither figure of the shortfall goes up" {
  tab = open_scenario(each(Scenario.all).label)
  while tab.is_enabled("Release it") {
    (minutes, at_risk) = shown_shortfall(tab)
    tab.click("Release it")
    expect shown_shortfall(tab).0 <= minutes and shown_shortfall(tab).1 <= at_risk
  }
}

test "the advice spends a cold snap's water in 15 presses, and a tie goes to the earlier hour" {
  tab = open_scenario("Cold snap")
  for _ in 0..6 { tab.click("Release it") }
  expect tab.texts(css("#best-next"))
    == ["20:00 is the best hour for more water. Adding 40 MWh spares 42,000 person-hours."]
  expect tip(tab, 22).ends_with("Adding 40 MWh spares 42,000 person-hours.")
  for _ in 6..15 { tab.click("Release it") }
  expect tab.texts(css("#water-left, #dark, #short, #at-risk"))
    == ["1,550,500", "2 h", "158,592 person-hours at risk", "0 of 600 MWh left"]
}

test "a drought that's locked gets no water before the lock" {
  tab = open_scenario("Drought")
  lock_before(tab, 14)
  expect advice_of(tab)[0]
    == "16:00 is the best hour for more water. Adding 40 MWh spares 69,000 person-hours."
  expect tip(tab, 0) == "00:00. This hour is locked."
  stroke(tab, :mouse, css("#worth-0"), [(10.0, 10.0)])
  expect tab.texts(css("#water-left, .reading"))
    == ["120 of 120 MWh left", "00:00. This hour is locked."]

  before = morning(tab)
  tab.click("Spend it for me")
  wait(2s)
  expect levels(tab, "release", hours_where(hour => hour < 14)).sum() == 0
  expect levels(tab, "release", hours_where(hour => hour >= 14)).sum() > 0
  expect morning(tab) == before
}

// Who's off in each half hour before 14:00.
fn morning(tab: BrowserTab) -> List<Text> {
  var off = List<Text>()
  for number in 0..28 {
    tab.type("Time of day", "{number}")
    off.push(tab.texts(css(".is-dark b")).join(", "))
  }

  off
}

// The 60 MWh at 17:00 does the most of all.
test "the advice doesn't speak for the locked water, or ask for it back" {
  tab = open_locked(18)
  expect advice_of(tab)[1]
    == "Of the water that's released in open hours, 19:00 does the most. It spares 40,020 person-hours."
  tab.click("Unlock")
  lock_before(tab, 14)
  tab.type("Stored water", "240")
  expect advice_of(tab)[0] == "No water is left. Lower one hour to raise another."
  tab.type("Stored water", "0")
  expect advice_of(tab)
    == ["No water is left.", "All the water that's released is in locked hours."]
}

test "when every outage has passed, no more water is needed" {
  var plan = flat_plan(500, stored: 100).with_release(3, 10).with_release(20, 10)
  plan.supply[3] = 400
  expect advice_of(open_plan(lock.before(plan, 4))) == [
    "Nobody loses power in the open hours, so no more water is needed.",
    "No one hour of the water that's released in open hours spares anyone.",
  ]
}

test "with a lock, the advice only asks for what can be done" {
  (stored, hour) = (each(5, 10), each(4, 23))
  var plan = flat_plan(300, stored: stored).with_release(each(3, 23), 5)
  plan.supply[23] = 305
  plan = lock.before(plan, hour)
  text = advice_of(open_plan(plan)).join(" ")
  expect text.contains("Lower one hour")
    == (stored == 5 and hour == 4 and plan.reservoir.releases[23] > 0)
  if hour == 23 { expect not text.contains("several hours") }
}
