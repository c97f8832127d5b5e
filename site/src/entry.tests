import test_tabs { BrowserTab, becomes_true, css, open_tab, wait }
import ./rules/samples { plan_with_gaps }
import ./rules/scenarios { Scenario }
import ./views/gestures {
  Hand, enter_level, levels, lock_before, open_locked, open_phone, open_plan, open_touch_tab,
  opening_releases, pick, press, press_over, releases, save_plan, saved_text, stroke,
}

with test_tabs

const earlier = "Move the water an hour earlier"
const later = "Move the water an hour later"

// What a field does with a level.

test "a typed level is exact, and one that's too high is explained" {
  tab = open_tab("/")
  enter_level(tab, "Supply", "437")
  enter_level(tab, "Demand", "9000")
  expect levels(tab, "supply", [19]) == [437] and tab.value("Demand in this hour") == "800"
  expect tab.is_visible("Demand can be from 0 to 800 MW, so it's now 800 MW.")
}

test "a level beyond either limit stops there, and the page says so" {
  tab = open_tab("/")
  enter_level(tab, "Water", "500")
  expect tab.is_visible("Water can be from 0 to 120 MW, so it's now 120 MW.")
  expect tab.texts(css(".reading"))
    == ["19:00. Its 120 MWh spares 78,096 person-hours. No more can be released."]
  enter_level(tab, "Supply", "-5")
  expect tab.is_visible("Supply can be from 0 to 800 MW, so it's now 0 MW.")
  expect tab.texts(css("#dark, #short, #at-risk"))
    == ["1,483,000", "1 h", "134,232 person-hours at risk"]
}

test "typing more water than there is releases what's left" {
  tab = open_tab("/")
  tab.type("Stored water", "250")
  enter_level(tab, "Water", "100")
  expect tab.value("Water in this hour") == "30"
  expect tab.is_visible("The reservoir only has enough for 30 MW in this hour.")
}

test "what isn't a number changes nothing" {
  tab = open_tab("/")
  enter_level(tab, "Supply", each("", "lots", "4.5"))
  expect levels(tab, "supply", [19]) == [400] and tab.is_disabled("Undo")
  expect tab.is_visible("That isn't a whole number, so it's still 400 MW.")
}

test "a field follows the plan once its level has been entered" {
  tab = open_tab("/")
  enter_level(tab, "Supply", "437")
  tab.click("Undo")
  expect tab.value("Supply in this hour") == "400" and tab.is_disabled("Undo")
}

test "a lock from another tab drops a level that's being typed" {
  (first, second) = (open_tab("/"), open_tab("/"))
  first.type("Supply in this hour", "555")
  lock_before(second, 20)
  saved = saved_text(second)
  wait(2s)
  expect first.value("Supply in this hour") == "400"
    and first.count(css(".ledger input:disabled")) == 3
  pick(first, 21)
  expect saved_text(first) == saved and first.count(css(".toast")) == 0
}

// A level goes to the hour that it was typed for.

test "a level that's left half typed goes to the hour that it was typed for" {
  tab = open_tab("/")
  tab.type("Supply in this hour", "555")
  tab.focus("Demand at 07:00")
  expect levels(tab, "supply", [7, 19]) == [480, 555]
}

test "a typed level isn't lost when a finger picks another time" {
  tab = open_touch_tab()
  tab.type("Supply in this hour", "555")
  stroke(tab, :finger, "Time of day", [(20.0, 5.0)])
  expect tab.texts(css(".ledger h2")) == ["The sum for 01:30–02:00"]
  expect levels(tab, "supply", [1, 19]) == [480, 555]
}

test "a touch doesn't enter the start of something that isn't a number" {
  tab = open_touch_tab()
  tab.type("Supply in this hour", "4.5")
  stroke(tab, :finger, "Time of day", [(20.0, 5.0)])
  expect tab.value("Supply in this hour") == "480" and tab.is_disabled("Undo")
}

test "whatever changes the hour, a typed level is saved for its own hour and no other" {
  target = each(css("#power"), css("#water"), css("#worth-0"), css(".overlay"), "Time of day")
  hand = each(Hand.all)
  tab = if hand == :finger { open_touch_tab() } else { open_tab("/") }
  hours = List.filled_by(24, hour => hour)
  var expected = levels(tab, "supply", hours)
  expected[19] = 555

  tab.type("Supply in this hour", "555")
  stroke(tab, hand, target, [(10.0, 10.0)])
  expect tab.value("Supply in this hour") == "480"
  tab.reload()
  expect levels(tab, "supply", hours) == expected
}

// A click that no press came before, as a script or a screen reader may send, leaves the focus in
// the field.

test "a level that's still being typed is entered before the lock" {
  tab = open_tab("/")
  tab.type("Supply in this hour", "555")
  tab.fire_event("Lock before 19:00", "click")
  tab.click("Undo")
  expect tab.texts(css("#lock-status")) == ["Not locked"] and levels(tab, "supply", [19]) == [555]
}

// 09:00 has 20 MW before and after.
test "a level that's still being typed is entered first, and moves with the rest" {
  tab = open_tab("/")
  for _ in 0..4 { tab.press_in("Water at 08:00", "down") }
  pick(tab, 9)
  tab.type("Water in this hour", "35")
  tab.fire_event(later, "click")
  expect levels(tab, "release", [7, 8, 9, 10]) == [0, 20, 20, 35]
  expect tab.value("Water in this hour") == "20"
}

test "water that's being typed at the end of the day stops a move" {
  tab = open_tab("/")
  pick(tab, 23)
  tab.type("Water in this hour", "10")
  tab.fire_event(later, "click")
  expect releases(tab) == opening_releases(7, 16) + [(23, 10)] and tab.is_disabled(later)
}

test "a level that's still being typed counts before the advice is taken" {
  tab = open_plan(plan_with_gaps([(16, 1), (18, 1)]))
  expect tab.texts(css("#best-next b, #at-risk"))
    == ["1,000 person-hours at risk", "16:00 is the best hour for more water."]
  tab.type("Supply in this hour", "452")
  tab.fire_event("Release it", "click")
  expect tab.texts(css("#at-risk")) == ["1,000 person-hours at risk"]
  expect levels(tab, "supply", [19]) == [452] and levels(tab, "release", [16, 19]) == [0, 40]
}

test "whatever is being typed, taking the advice does what it would after Enter" {
  (field, mw) = (each("Demand", "Supply", "Water"), each(40, 452, 800))
  tabs = [open_tab("/", browser: "entered"), open_tab("/", browser: "typing")]
  for tab in tabs { tab.type("{field} in this hour", "{mw}") }
  tabs[0].press("enter")
  if tabs[0].is_enabled("Release it") { tabs[0].click("Release it") }
  tabs[1].fire_event("Release it", "click")
  expect saved_text(tabs[1]) == saved_text(tabs[0])
}

// Presses and drags, by a mouse and by a finger.

// Entering the level shortens the advice, which moves the timetable up by a row. Measuring the name
// makes this run in Chromium, where there's a layout to move.
test "a press on a block's name counts after a level is typed" {
  tab = open_tab("/")
  tab.resize(1280, 720)
  pick(tab, 22)
  tab.type("Water in this hour", "120")
  expect tab.bounding_box("Protect Northgate").height > 0.0
  tab.click("Protect Northgate")
  expect tab.texts(css(".protected button")) == ["Northgate", "Waterworks", "Hospital"]
  expect tab.texts(css("#dark, #at-risk")) == ["1,314,000", "16,054 person-hours at risk"]
  for figure in ["1,382,500", "1,454,500"] {
    tab.click("Undo")
    expect tab.texts(css("#dark")) == [figure]
  }
}

// Entering the level takes away the line about the shortfall, which moves the lock up.
test "a tap on the lock counts after a level is typed" {
  tab = open_phone()
  tab.type("Water in this hour", "60")
  tab.scroll_by(css(".ledger h2"), 0.0, tab.bounding_box(css("#shortfalls")).y - 100.0)
  expect (tab.bounding_box(css("#shortfalls")).y - 100.0).abs() < 1.0
  tab.tap("Lock before 19:00")
  expect tab.texts(css("#lock-status")) == ["Locked before 19:00"]
  expect levels(tab, "release", [19]) == [60]
  expect tab.texts(css("#at-risk")) == ["every period is covered"]
  tab.click("Changes")
  expect tab.is_visible("No times have changed.")
}

// Each of these moves the page when it's entered. Freeing the water at 23:00 also enables buttons.
table Typing | hour: Int | water: Str | water_at_23: Int {
  spends     | 22        | "120"      | 0
  covers     | 19        | "60"       | 0
  frees      | 23        | "0"        | 120
}

// The window is tall enough not to scroll, since a browser can hide a move by scrolling.
fn open_tall(hand: Hand, width: Int) -> BrowserTab {
  tab = if hand == :finger { open_touch_tab() } else { open_tab("/") }
  tab.resize(width, 3200)
  tab.set_reduced_motion(true)
  tab.set_frame_rate(4)
  tab
}

// A test can't press a control that's disabled, so it presses something else that does nothing.
fn press_off_center(tab: BrowserTab, hand: Hand, control: Str) {
  if tab.attribute(control, "disabled") is not none {
    return press_off_center(tab, hand, css("h1"))
  }

  box = tab.bounding_box(control)

  // On the water chart, this is near the curve at 19:00, but clear of its dot, which is a control
  // too.
  depth = if control == css("#water") { 0.95 } else { 0.8 }
  stroke(tab, hand, control, [(box.width * 0.8, box.height * depth)])
}

// What the page shows, what it has downloaded, and each plan that Undo goes back through.
fn outcome(tab: BrowserTab, typing: Typing, presses_enter: Bool, use: fn()) -> List<Text> {
  plan = Scenario.breakdown.plan().with_release(23, typing.water_at_23)
  save_plan(tab, plan)
  tab.reload()
  earlier_files = tab.downloads().size
  pick(tab, typing.hour)
  tab.type("Water in this hour", typing.water)
  if presses_enter { tab.press("enter") }
  use()
  expect becomes_true(5s, () => tab.is_enabled("Spend it for me"))

  var found = tab.texts(css(".town h2, .totals, [aria-selected=true]"))
  found.push(tab.value("Water in this hour"))
  found.append(tab.downloads()[earlier_files..].map(file => file.text()))
  loop {
    found.push(saved_text(tab) else panic("the plan wasn't saved"))
    if tab.is_disabled("Undo") { return found }
    tab.click("Undo")
  }
}

fn expect_same_as_after_enter(tab: BrowserTab, typing: Typing, use: fn()) {
  expect outcome(tab, typing, false, use) == outcome(tab, typing, true, use)
}

fn expect_every_press_to_count(hand: Hand, width: Int, typing: Typing) {
  control = each(
    "Protect Northgate",
    css("#lock"),
    css("#water"),
    "Water at 19:00",
    later,
    "Release more at 17:00",
    "Release it",
    "Spend it for me",
    "List",
    "Download CSV",
    "Next day",
    css(".overlay"),
    "Time of day",
    "Supply in this hour",
    "Undo",
  )
  tab = open_tall(hand, width)
  expect_same_as_after_enter(tab, typing, () => press_off_center(tab, hand, control))
}

test "whatever is clicked after a level is typed, it's as if Enter had come first" {
  set_time_limit(2m)
  expect_every_press_to_count(:mouse, 1280, each(Typing.all))
}

test "whatever is tapped after a level is typed, it's as if Enter had come first" {
  set_time_limit(2m)
  expect_every_press_to_count(:finger, 320, each(Typing.all))
}

test "whatever button is clicked with no press, it's as if Enter had come first" {
  button = each("Protect Northgate", css("#lock"), later, "Release it", "Next day", "Undo")
  tab = open_tab("/")
  expect_same_as_after_enter(tab, :covers, () => tab.fire_event(button, "click"))
}

test "a click with no press enters the level before the day plays, or is unlocked" {
  tab = open_locked(8)
  pick(tab, 19)
  tab.type("Supply in this hour", "555")
  tab.fire_event(each("Play the day", "Unlock"), "click")
  wait(2s)
  expect levels(tab, "supply", [19]) == [555]
}

const sliders = "input[type=range]"

// The sliders are found on the page, so one that's added later is tried too. A finger at four
// fifths of the day is on the thumb, so it needn't change anything.
test "whatever slider is used after a level is typed, it's as if Enter had come first" {
  set_time_limit(2m)
  (hand, distance) = each((Hand.finger, -40.0), (Hand.finger, 0.0), (Hand.mouse, -40.0))
  tab = open_tall(hand, 390)
  index = each(0..tab.count(css(sliders)))
  expect_same_as_after_enter(tab, :covers, () => {
    box = tab.bounding_boxes(css(sliders))[index]
    (x, y) = (box.x + box.width * 0.8, box.y + box.height / 2.0)
    stroke(tab, hand, css("html"), [(x, y), (x + distance, y)])
  })
}

// A demand of 800 stretches the upper chart's scale. At 320 pixels, the totals also take another
// line, which moves both charts down.
test "a drag after a level is typed goes by the chart as it was when it was pressed" {
  (plot, curve, top, from, to) =
    each(("#power", "supply", 800.0, 480, 300), ("#water", "release", 120.0, 0, 60))
  hand = each(Hand.all)
  tab = open_tall(hand, each(1280, 320))
  tab.type("Demand in this hour", "800")
  box = tab.bounding_box(css(plot))
  (x, bottom) = (box.x + box.width * 2.5 / 24.0, box.y + box.height - 0.1)
  stroke(tab, hand, css("html"), [from, to].map(mw => (x, bottom - box.height * F64(mw) / top)))
  expect levels(tab, curve, [2]) == [to] and levels(tab, "demand", [19]) == [800]
}

test "a tap on a chart doesn't land on the button that takes the chart's place" {
  tab = open_tall(:finger, 320)
  tab.type("Demand in this hour", "800")
  chart = tab.bounding_box(css("#water"))
  stroke(tab, :finger, css("#water"), [(chart.width * 2.5 / 24.0, 1.0)])
  expect tab.bounding_box(earlier).overlaps(chart)
  expect levels(tab, "release", [1, 2, 7]) == [0, 120, 20]
}

fn press_mark(tab: BrowserTab, hand: Hand, mark: Str) {
  press_over(tab, hand, css(mark))
  expect tab.count(css(mark)) == 0
}

test "a press counts even if the level takes away the mark that it's on" {
  hand = each(Hand.all)
  tab = open_tall(hand, 1280)
  pick(tab, 15)
  tab.type("Supply in this hour", "600")
  press_mark(tab, hand, "#worth-15 .worsens")
  expect levels(tab, "release", [15]) == [40]

  for _ in 0..2 { tab.click("Undo") }
  tab.type("Time of day", "39")
  tab.type("Supply in this hour", "800")
  press_mark(tab, hand, ".shortfall span")
  expect tab.texts(css(".town h2")) == ["19:00"]
}

test "a press on the dot of a level that's being typed picks it up, and doesn't put it back" {
  hand = each(Hand.all)
  tab = open_tall(hand, 1280)
  tab.type("Water in this hour", "100")
  press_off_center(tab, hand, "Water at 19:00")
  expect levels(tab, "release", [19]) == [100]
}

test "a press in the field doesn't enter half of a level" {
  hand = each(Hand.all)
  tab = open_tall(hand, 1280)
  tab.type("Water in this hour", "1")
  press_off_center(tab, hand, "Water in this hour")
  expect levels(tab, "release", [19]) == [20] and tab.value("Water in this hour") == "1"
}

test "a typed level is entered before a finger moves the store's slider" {
  tab = open_phone()
  tab.type("Water in this hour", "100")
  track = tab.bounding_box("Stored water").width - 16.0
  stroke(tab, :finger, "Stored water", [0.36, 0.2].map(share => (8.0 + track * share, 8.0)))
  expect levels(tab, "release", [7, 8, 9, 16, 17, 18, 19]) == [12, 25, 12, 18, 37, 31, 62]
  expect tab.value("Water in this hour") == "62"
  expect tab.texts(css("#dark, #short, #at-risk"))
    == ["1,603,000", "30 min", "3,556 person-hours at risk"]
  tab.click("Undo")
  expect tab.texts(css("#dark, #water-left")) == ["1,435,500", "40 of 360 MWh left"]
  expect levels(tab, "release", [19]) == [100]
}

// Measuring the page makes a test run in Chromium, where there's a layout to move.
fn open_laptop_or_phone(hand: Hand) -> BrowserTab {
  if hand == :finger { return open_phone() }
  tab = open_tab("/")
  tab.resize(1366, 768)
  expect tab.bounding_box(css("html")).width > 0.0
  tab
}

test "a typed level is a step of its own before a scenario" {
  hand = each(Hand.all)
  tab = open_laptop_or_phone(hand)
  tab.type("Water in this hour", "100")
  for control in ["Scenarios", "Heat wave"] { press(tab, hand, control) }
  expect tab.texts(css("#dark")) == ["1,418,500"]
  press(tab, hand, "Undo")
  expect tab.texts(css("#dark, #water-left")) == ["1,435,500", "40 of 360 MWh left"]
  expect levels(tab, "release", [19]) == [100]
  press(tab, hand, "Undo")
  expect tab.texts(css("#dark")) == ["1,454,500"] and tab.is_disabled("Undo")
}

test "a typed level leaves nothing to redo" {
  hand = each(Hand.all)
  tab = open_laptop_or_phone(hand)
  for control in ["Protect Docks", "Undo"] { press(tab, hand, control) }
  tab.type("Supply in this hour", "450")
  press(tab, hand, "Redo")
  expect levels(tab, "supply", [19]) == [450] and tab.is_disabled("Redo")
  expect tab.attribute("Protect Docks", "aria-pressed") == "false"
  expect tab.texts(css("#dark, #at-risk")) == ["1,454,500", "every period is covered"]
}

test "the first water can be moved while it's still being typed" {
  hand = each(Hand.all)
  tab = open_laptop_or_phone(hand)
  for control in ["Scenarios", "Drought"] { press(tab, hand, control) }
  expect tab.is_disabled(earlier)
  tab.type("Water in this hour", "50")
  expect tab.is_enabled(earlier)
  press(tab, hand, earlier)
  expect releases(tab) == [(18, 50)] and tab.texts(css("#dark")) == ["3,093,500"]
  press(tab, hand, "Undo")
  expect releases(tab) == [(19, 50)] and tab.texts(css("#dark")) == ["3,087,000"]
}

test "a typed level is entered under the lock, before Unlock" {
  hand = each(Hand.all)
  tab = open_laptop_or_phone(hand)
  pick(tab, 8)
  for control in ["Lock before 08:00", "Protect Hillcrest"] { press(tab, hand, control) }
  pick(tab, 19)
  tab.type("Water in this hour", "100")
  press(tab, hand, "Unlock")
  figures = css("#dark, #at-risk, #lock-status")
  expect tab.texts(figures) == ["1,398,500", "every period is covered", "Not locked"]
  press(tab, hand, "Undo")
  expect tab.texts(figures) == ["1,409,000", "16,393 person-hours at risk", "Locked before 08:00"]
  expect levels(tab, "release", [19]) == [100]
}
