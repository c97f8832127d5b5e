import test_tabs { css, open_tab, role, wait }
import ../rules/samples { plan_with_gaps }
import ../rules/scenarios { Scenario }
import ./gestures {
  hours_where, levels, marked_hours, open_locked, open_plan, open_scenario, pick, tip,
}

with test_tabs

test "the bars are in proportion, and water that does harm hangs below the rest" {
  tab = open_tab("/")
  best = tab.bounding_box(css("#worth-22 .next"))
  released = tab.bounding_box(css("#worth-17 .release"))
  harmful = tab.bounding_box(css("#worth-18 .harmful"))
  expect (best.height / released.height - 55_500.0 / 78_656.0).abs() < 0.01
  expect (harmful.y - (best.y + best.height)).abs() < 0.5
}

test "a bar adds to the water that's there, as far as the turbines allow" {
  tab = open_tab("/")
  tab.click("Release more at 17:00")
  expect levels(tab, "release", [17]) == [100]
  tab.click("Release more at 17:00")
  expect levels(tab, "release", [17]) == [120]
  expect tab.attribute(css("#worth-17"), "aria-disabled") == "true"
}

test "the keys can find out what an hour's water spares" {
  tab = open_tab("/")
  tab.press_in("Water at 21:00", "right")
  expect tab.is_visible("22:00. Adding 40 MWh spares 55,500 person-hours.")
}

test "every tooltip that Tab skips can be read by going through the day with the keys" {
  tab = open_tab("/")
  expect tab.count(css("[data-tip][tabindex='-1'], [data-tip]:not(button)")) == hour_count
  tab.focus("Water at 00:00")
  for hour in 0..hour_count {
    expect tab.is_visible(tip(tab, hour))
    tab.press("right")
  }

  expect tab.is_disabled("Undo")
}

test "a cold snap's marked hours say what the shortfall would be, and can still be pressed" {
  tab = open_scenario("Cold snap")
  expect marked_hours(tab) == [4, 8, 9, 10, 11, 15, 16, 17, 18]
  expect hours_where(hour => tip(tab, hour).contains("worsen")) == marked_hours(tab)
  expect tab.texts(css(".legend .worsens")) == ["Worsens shortfall"]
  for (hour, line) in [
    (
      4,
      "04:00. Adding 40 MWh spares 63,622 person-hours. The shortfall would worsen to 3 h, with 247,638 person-hours at risk.",
    ),
    (
      11,
      "11:00. Adding 40 MWh costs 12,282 person-hours. The shortfall would worsen to 3 h, with 255,542 person-hours at risk.",
    ),
    (5, "05:00. Adding 40 MWh spares 24,242 person-hours."),
  ] {
    tab.focus("Water at {words.hour(hour)}")
    expect tab.texts(css(".reading")) == [line] and tip(tab, hour) == line
  }

  tab.click("Release more at 04:00")
  expect levels(tab, "release", [4]) == [40]
  expect tab.texts(css("#short, #at-risk")) == ["3 h", "247,638 person-hours at risk"]
}

test "an hour that lengthens the shortfall is marked, even if it leaves fewer at risk" {
  tab = open_scenario("Heat wave")
  expect tab.texts(css("#short, #at-risk")) == ["1 h", "44,421 person-hours at risk"]
  expect marked_hours(tab) == [16]
  expect tip(tab, 16)
    == "16:00. Adding 40 MWh spares 79,158 person-hours. The shortfall would worsen to 1 h 30 min, with 42,263 person-hours at risk."
  expect tab.texts(css("#best-next"))
    == ["21:00 is the best hour for more water. Adding 40 MWh spares 63,000 person-hours."]
}

test "the opening day has one marked hour, and a drought has none" {
  expect marked_hours(open_tab("/")) == [15]
  tab = open_scenario("Drought")
  expect marked_hours(tab) == []
  expect tab.texts(css("#best-next"))
    == ["00:00 is the best hour for more water. Adding 40 MWh spares 221,000 person-hours."]
}

// The window is tall enough to show the bars, since scrolling to one would hide its tooltip.
test "a mark is as large for a low bar as for a high one, and nothing covers it" {
  tab = open_scenario("Cold snap")
  tab.resize(each(1366, 360), 1200)
  for hour in marked_hours(tab) {
    mark = tab.bounding_box(css("#worth-{hour} .worsens"))
    bar = tab.bounding_box(css("#worth-{hour} .next"))
    expect mark.width >= 9.0 and mark.height >= 12.0
    expect (mark.x + mark.width / 2.0 - bar.x - bar.width / 2.0).abs() < 0.5
    tab.hover(css("#worth-{hour}"))
    wait(1s)
    expect not mark.overlaps(bar) and not mark.overlaps(tab.bounding_box(role(:tooltip)))
  }
}

// With water in every hour, each marked hour's line has all of its sentences.
test "the longer line of a marked hour doesn't push the advice down" {
  var plan = Scenario.cold_snap.plan()
  for hour in 0..hour_count { plan = plan.with_release(hour, 20) }
  tab = open_plan(plan)
  tab.resize(each(1366, 1088, 704, 390, 320), 768)
  height = tab.bounding_box(css(".reading")).height
  expect marked_hours(tab).size > 0
  for hour in marked_hours(tab) + [0] {
    tab.focus("Water at {words.hour(hour)}")
    expect (tab.bounding_box(css(".reading")).height - height).abs() < 0.5
  }
}

// Water at 03:00 saves Hillcrest an hour, which is 27,000 person-hours. But then it's resting at
// 06:00 and not at 05:00, which puts just as many more at risk.
test "a bar with no height is marked too" {
  tab = open_plan(plan_with_gaps([(3, 1), (5, 1), (6, 28)]))
  expect marked_hours(tab) == [3]
  expect tip(tab, 3)
    == "03:00. Adding 40 MWh spares nobody. The shortfall would worsen to 1 h, with 28,000 person-hours at risk."
  expect tab.bounding_box(css("#worth-3 .next")).height <= 1.0
  expect tab.bounding_box(css("#worth-3 .worsens")).height >= 12.0
}

test "a locked hour has no bars or mark, even if it has water" {
  tab = open_locked(16)
  expect marked_hours(tab) == []
  expect hours_where(hour => tab.count(css("#worth-{hour} > *")) == 0)
    == hours_where(hour => hour < 16)
  pick(tab, 8)
  expect tab.texts(css(".reading")) == ["08:00. This hour is locked."]
  expect tip(tab, 8) == "08:00. This hour is locked."
}
