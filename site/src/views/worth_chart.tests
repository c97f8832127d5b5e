import test_tabs { BrowserTab, css, open_tab, role, wait }
import ../rules/lock
import ../rules/samples { flat_plan, plan_with_gaps }
import ../rules/scenarios { Scenario }
import ./gestures {
  enter_level, levels, lock_before, open_locked, open_plan, open_scenario, pick, stroke,
}

with test_tabs

// Every period is covered, and there's only 10 MWh to spend.
fn open_tight_heat_wave() -> BrowserTab {
  tab = open_scenario("Heat wave")
  for (slider, amount) in [
    ("Stored water", 10), ("Longest turn", 150), ("Rest after a turn", 240),
  ] {
    tab.type(slider, "{amount}")
  }

  tab
}

fn tip(tab: BrowserTab, hour: Int) -> Text {
  tab.attribute(css("#worth-{hour}"), "data-tip") else panic("the bar has no tooltip")
}

fn hours_where(is_wanted: fn(Int) -> Bool) -> List<Int> {
  List.filled_by(hour_count, hour => Int(hour)).filter(is_wanted)
}

fn marked_hours(tab: BrowserTab) -> List<Int> {
  hours_where(hour => tab.texts(css("#worth-{hour} .worsens")) == ["!"])
}

test "the best hour's water takes what it promised off the total" {
  tab = open_tab("/")
  expect tab.texts(css("#dark")) == ["1,454,500"]
  expect tab.texts(css("#best-next"))
    == ["22:00 is the best hour for more water. Adding 40 MWh spares 55,500 person-hours."]
  expect tab.attribute(css(".best"), "id") == "worth-22"
  tab.click("Release it")
  expect levels(tab, "release", [22]) == [40]
  expect tab.texts(css("#dark")) == ["1,399,000"]
}

// With 690 MW for a demand of 710, Hillcrest's 27,000 people are off for the hour. That's all,
// since the next hour has room for the surge.
test "one small gap makes its hour the best, before and after the water goes there" {
  tab = open_scenario("Ordinary day")
  expect tab.texts(css("#best-next")) == ["Nobody loses power, so no more water is needed."]
  tab.press_in("Supply at 19:00", "pagedown")
  expect tab.attribute(css("#worth-19"), "data-tip")
    == "19:00. Adding 40 MWh spares 27,000 person-hours."
  expect tab.attribute(css("#worth-18"), "data-tip") == "18:00. Adding 40 MWh spares nobody."
  tab.click("Release more at 19:00")
  expect tab.texts(css("#dark")) == ["0"]
  expect tab.texts(css("#best-released"))
    == ["Of the water that's released, 19:00 does the most. It spares 27,000 person-hours."]
}

test "the bars are in proportion, and water that does harm hangs below the rest" {
  tab = open_tab("/")
  best = tab.bounding_box(css("#worth-22 .next"))
  released = tab.bounding_box(css("#worth-17 .release"))
  harmful = tab.bounding_box(css("#worth-18 .harmful"))
  expect (best.height / released.height - 55_500.0 / 78_656.0).abs() < 0.01
  expect (harmful.y - (best.y + best.height)).abs() < 0.5
}

test "a bar adds to the water that's there, as far as the turbines allow" {
  tab = open_tab("/")
  tab.click("Release more at 17:00")
  expect levels(tab, "release", [17]) == [100]
  tab.click("Release more at 17:00")
  expect levels(tab, "release", [17]) == [120]
  expect tab.attribute(css("#worth-17"), "aria-disabled") == "true"
}

test "the keys can find out what an hour's water spares" {
  tab = open_tab("/")
  tab.press_in("Water at 21:00", "right")
  expect tab.is_visible("22:00. Adding 40 MWh spares 55,500 person-hours.")
}

test "every tooltip that Tab skips can be read by going through the day with the keys" {
  tab = open_tab("/")
  expect tab.count(css("[data-tip][tabindex='-1'], [data-tip]:not(button)")) == hour_count
  tab.focus("Water at 00:00")
  for hour in 0..hour_count {
    expect tab.is_visible(tip(tab, hour))
    tab.press("right")
  }

  expect tab.is_disabled("Undo")
}

test "the day after the last of the water, the advice is to store some" {
  tab = open_tab("/")
  for _ in 0..3 { tab.click("Release it") }
  tab.click("Next day")
  expect tab.texts(css("#best-next, #best-released"))
    == ["The reservoir is empty. Raise the stored water to fill it.", "None is released."]
}

test "the advice only asks for what can be done" {
  (supply, stored, released) = (each(300, 480, 500), each(0, 5, 100), each(0, 5, 100))
  plan = flat_plan(supply, stored: stored).with_release(3, released)
  tab = open_plan(plan)
  text = tab.texts(css("#best-next, #best-released")).join(" ").lower_ascii()
  if text.contains("lower one hour") { expect plan.reservoir.released() > 0 }
  if ["draw", "press a bar", "adding"].any(word => text.contains(word)) {
    expect plan.reservoir.left() > 0
  }

  expect text.contains("is empty") == (stored == 0 and supply < 500)
}

test "water that would make a covered day fall short isn't advised" {
  tab = open_tight_heat_wave()
  expect tab.texts(css("#short")) == ["0 min"]
  expect tab.texts(css("#best-next"))
    == ["Every hour that would spare anyone worsens the shortfall. Try drawing several hours."]
  expect tab.is_disabled("Release it") and tab.count(css(".best")) == 0
  sparing =
    hours_where(hour => tip(tab, hour).contains("spares") and not tip(tab, hour).contains("nobody"))
  expect sparing == [11, 14] and sparing.all(hour => marked_hours(tab).has(hour))
}

test "a cold snap's best hours leave its shortfall as it was" {
  tab = open_scenario("Cold snap")
  expect tab.texts(css("#best-next"))
    == ["22:00 is the best hour for more water. Adding 40 MWh spares 24,500 person-hours."]
  tab.click("Release it")
  expect tab.texts(css("#dark, #short, #at-risk"))
    == ["2,066,000", "3 h", "237,260 person-hours at risk"]
  expect tab.texts(css("#best-next"))
    == ["21:00 is the best hour for more water. Adding 40 MWh spares 67,500 person-hours."]
}

// The minutes that are short and the person-hours at risk, as they're shown under "Still short".
fn shown_shortfall(tab: BrowserTab) -> (Int, Int) {
  figure = tab.texts(css("#at-risk"))[0].cut(' ').0
  at_risk = if figure == "every" {
    0
  } else {
    figure.replace(",", "").to_int() else panic("{figure}")
  }

  (30 * tab.count(css(".falls-short")), at_risk)
}

test "however often the advice is taken, neither figure of the shortfall goes up" {
  tab = open_scenario(each(Scenario.all).label)
  while tab.is_enabled("Release it") {
    (minutes, at_risk) = shown_shortfall(tab)
    tab.click("Release it")
    expect shown_shortfall(tab).0 <= minutes and shown_shortfall(tab).1 <= at_risk
  }
}

test "the advice spends a cold snap's water in 15 presses, and a tie goes to the earlier hour" {
  tab = open_scenario("Cold snap")
  for _ in 0..6 { tab.click("Release it") }
  expect tab.texts(css("#best-next"))
    == ["20:00 is the best hour for more water. Adding 40 MWh spares 42,000 person-hours."]
  expect tip(tab, 22).ends_with("Adding 40 MWh spares 42,000 person-hours.")
  for _ in 6..15 { tab.click("Release it") }
  expect tab.texts(css("#water-left, #dark, #short, #at-risk"))
    == ["1,550,500", "2 h", "158,592 person-hours at risk", "0 of 600 MWh left"]
}

test "a cold snap's marked hours say what the shortfall would be, and can still be pressed" {
  tab = open_scenario("Cold snap")
  expect marked_hours(tab) == [4, 8, 9, 10, 11, 15, 16, 17, 18]
  expect hours_where(hour => tip(tab, hour).contains("worsen")) == marked_hours(tab)
  expect tab.texts(css(".legend .worsens")) == ["Worsens shortfall"]
  for (hour, line) in [
    (
      4,
      "04:00. Adding 40 MWh spares 63,622 person-hours. The shortfall would worsen to 3 h, with 247,638 person-hours at risk.",
    ),
    (
      11,
      "11:00. Adding 40 MWh costs 12,282 person-hours. The shortfall would worsen to 3 h, with 255,542 person-hours at risk.",
    ),
    (5, "05:00. Adding 40 MWh spares 24,242 person-hours."),
  ] {
    tab.focus("Water at {words.hour(hour)}")
    expect tab.texts(css(".reading")) == [line] and tip(tab, hour) == line
  }

  tab.click("Release more at 04:00")
  expect levels(tab, "release", [4]) == [40]
  expect tab.texts(css("#short, #at-risk")) == ["3 h", "247,638 person-hours at risk"]
}

test "an hour that lengthens the shortfall is marked, even if it leaves fewer at risk" {
  tab = open_scenario("Heat wave")
  expect tab.texts(css("#short, #at-risk")) == ["1 h", "44,421 person-hours at risk"]
  expect marked_hours(tab) == [16]
  expect tip(tab, 16)
    == "16:00. Adding 40 MWh spares 79,158 person-hours. The shortfall would worsen to 1 h 30 min, with 42,263 person-hours at risk."
  expect tab.texts(css("#best-next"))
    == ["21:00 is the best hour for more water. Adding 40 MWh spares 63,000 person-hours."]
}

test "the opening day has one marked hour, and a drought has none" {
  expect marked_hours(open_tab("/")) == [15]
  tab = open_scenario("Drought")
  expect marked_hours(tab) == []
  expect tab.texts(css("#best-next"))
    == ["00:00 is the best hour for more water. Adding 40 MWh spares 221,000 person-hours."]
}

// The window is tall enough to show the bars, since scrolling to one would hide its tooltip.
test "a mark is as large for a low bar as for a high one, and nothing covers it" {
  tab = open_scenario("Cold snap")
  tab.resize(each(1366, 360), 1200)
  for hour in marked_hours(tab) {
    mark = tab.bounding_box(css("#worth-{hour} .worsens"))
    bar = tab.bounding_box(css("#worth-{hour} .next"))
    expect mark.width >= 9.0 and mark.height >= 12.0
    expect (mark.x + mark.width / 2.0 - bar.x - bar.width / 2.0).abs() < 0.5
    tab.hover(css("#worth-{hour}"))
    wait(1s)
    expect not mark.overlaps(bar) and not mark.overlaps(tab.bounding_box(role(:tooltip)))
  }
}

// With water in every hour, each marked hour's line has all of its sentences.
test "the longer line of a marked hour doesn't push the advice down" {
  var plan = Scenario.cold_snap.plan()
  for hour in 0..hour_count { plan = plan.with_release(hour, 20) }
  tab = open_plan(plan)
  tab.resize(each(1366, 1088, 704, 390, 320), 768)
  height = tab.bounding_box(css(".reading")).height
  expect marked_hours(tab).size > 0
  for hour in marked_hours(tab) + [0] {
    tab.focus("Water at {words.hour(hour)}")
    expect (tab.bounding_box(css(".reading")).height - height).abs() < 0.5
  }
}

// Water at 03:00 saves Hillcrest an hour, which is 27,000 person-hours. But then it's resting at
// 06:00 and not at 05:00, which puts just as many more at risk.
test "a bar with no height is marked too" {
  tab = open_plan(plan_with_gaps([(3, 1), (5, 1), (6, 28)]))
  expect marked_hours(tab) == [3]
  expect tip(tab, 3)
    == "03:00. Adding 40 MWh spares nobody. The shortfall would worsen to 1 h, with 28,000 person-hours at risk."
  expect tab.bounding_box(css("#worth-3 .next")).height <= 1.0
  expect tab.bounding_box(css("#worth-3 .worsens")).height >= 12.0
}

fn advice_of(tab: BrowserTab) -> List<Text> { tab.texts(css("#best-next, #best-released")) }

test "a drought that's locked gets no water before the lock" {
  tab = open_scenario("Drought")
  lock_before(tab, 14)
  expect advice_of(tab)[0]
    == "16:00 is the best hour for more water. Adding 40 MWh spares 69,000 person-hours."
  expect tip(tab, 0) == "00:00. This hour is locked."
  stroke(tab, :mouse, css("#worth-0"), [(10.0, 10.0)])
  expect tab.texts(css("#water-left, .reading"))
    == ["120 of 120 MWh left", "00:00. This hour is locked."]

  before = morning(tab)
  tab.click("Spend it for me")
  wait(2s)
  expect levels(tab, "release", hours_where(hour => hour < 14)).sum() == 0
  expect levels(tab, "release", hours_where(hour => hour >= 14)).sum() > 0
  expect morning(tab) == before
}

// Who's off in each half hour before 14:00.
fn morning(tab: BrowserTab) -> List<Text> {
  var off = List<Text>()
  for number in 0..28 {
    tab.type("Time of day", "{number}")
    off.push(tab.texts(css(".is-dark b")).join(", "))
  }

  off
}

test "a locked hour has no bars or mark, even if it has water" {
  tab = open_locked(16)
  expect marked_hours(tab) == []
  expect hours_where(hour => tab.count(css("#worth-{hour} > *")) == 0)
    == hours_where(hour => hour < 16)
  pick(tab, 8)
  expect tab.texts(css(".reading")) == ["08:00. This hour is locked."]
  expect tip(tab, 8) == "08:00. This hour is locked."
}

// The 60 MWh at 17:00 does the most of all.
test "the advice doesn't speak for the locked water, or ask for it back" {
  tab = open_locked(18)
  expect advice_of(tab)[1]
    == "Of the water that's released in open hours, 19:00 does the most. It spares 40,020 person-hours."
  tab.click("Unlock")
  lock_before(tab, 14)
  tab.type("Stored water", "240")
  expect advice_of(tab)[0] == "No water is left. Lower one hour to raise another."
  tab.type("Stored water", "0")
  expect advice_of(tab)
    == ["No water is left.", "All the water that's released is in locked hours."]
}

test "when every outage has passed, no more water is needed" {
  var plan = flat_plan(500, stored: 100).with_release(3, 10).with_release(20, 10)
  plan.supply[3] = 400
  expect advice_of(open_plan(lock.before(plan, 4))) == [
    "Nobody loses power in the open hours, so no more water is needed.",
    "No one hour of the water that's released in open hours spares anyone.",
  ]
}

test "with a lock, the advice only asks for what can be done" {
  (stored, hour) = (each(5, 10), each(4, 23))
  var plan = flat_plan(300, stored: stored).with_release(each(3, 23), 5)
  plan.supply[23] = 305
  plan = lock.before(plan, hour)
  text = advice_of(open_plan(plan)).join(" ")
  expect text.contains("Lower one hour")
    == (stored == 5 and hour == 4 and plan.reservoir.releases[23] > 0)
  if hour == 23 { expect not text.contains("several hours") }
}

test "when the last of the water is too little to spare anyone, the advice is to draw" {
  tab = open_scenario("Ordinary day")
  enter_level(tab, "Supply", "690")
  tab.type("Stored water", "10")
  expect tab.texts(css("#dark")) == ["27,000"]
  expect advice_of(tab) == [
    "No single lot of water would spare anyone. Try drawing several hours.",
    "None is released yet. Draw on the water chart, or press a bar.",
  ]
}
