// The steps and the readings that the page tests share.
import json
import test_tabs { BrowserTab, css, open_blank_tab, open_tab }
import ../rules/plan { Plan }

// This isn't taken from the page's code, since a new key would lose every plan that's been saved.
const storage_key = "blackout-turns"

pub fn saved_text(tab: BrowserTab) -> Text? { tab.stored(:local, storage_key) }

// The page hears of this as it would of another tab's change.
pub fn save_text(tab: BrowserTab, text: Str) { tab.store(:local, storage_key, text) }

pub fn save_plan(tab: BrowserTab, plan: Plan) { save_text(tab, json.encode(plan)) }

pub fn open_plan(plan: Plan) -> BrowserTab {
  tab = open_tab("/")
  save_plan(tab, plan)
  tab
}

pub fn load_scenario(tab: BrowserTab, name: Str) {
  tab.click("Scenarios")
  tab.click(name)
}

pub fn open_scenario(name: Str) -> BrowserTab {
  tab = open_tab("/")
  load_scenario(tab, name)
  tab
}

pub fn open_touch_tab(browser: Str = "tab") -> BrowserTab {
  tab = open_blank_tab(browser: browser)
  tab.add_touch_screen()
  tab.visit("/")
  tab
}

pub fn open_phone() -> BrowserTab {
  tab = open_touch_tab()
  tab.resize(390, 844)
  tab
}

pub type Hand = mouse | finger

pub fn press(tab: BrowserTab, hand: Hand, control: Str) {
  if hand == :finger { tab.tap(control) } else { tab.click(control) }
}

// Goes down at the first point, and comes up at the last.
pub fn stroke(tab: BrowserTab, hand: Hand, target: Str, points: [(F64, F64)]) {
  (x, y) = points[0]
  if hand == :finger {
    tab.finger_down(target, x, y)
    for point in points[1..] { tab.finger_move(target, point.0, point.1) }
    tab.finger_up()
  } else {
    tab.point_at(target, x, y)
    tab.pointer_down()
    for point in points[1..] { tab.point_at(target, point.0, point.1) }
    tab.pointer_up()
  }
}

// Where the middle of something is on the whole page.
pub fn middle_of(tab: BrowserTab, target: Str) -> (F64, F64) {
  (box, page) = (tab.bounding_box(target), tab.bounding_box(css("html")))
  (box.x + box.width / 2.0 - page.x, box.y + box.height / 2.0 - page.y)
}

// Presses where something is drawn, as a person does, even if another element takes the press.
pub fn press_over(tab: BrowserTab, hand: Hand, target: Str) {
  stroke(tab, hand, css("html"), [middle_of(tab, target)])
}

// Where a level is drawn, near the middle of an hour. The plot is "#power" or "#water".
fn place_in(tab: BrowserTab, plot: Str, hour: Int, mw: Int) -> (F64, F64) {
  box = tab.bounding_box(css(plot))
  top_mw = if plot == "#water" { 120.0 } else { 800.0 }
  (box.width * (F64(hour) + 0.4) / 24.0, box.height * (1.0 - F64(mw) / top_mw))
}

// Each point is an hour and a level.
pub fn drag(tab: BrowserTab, plot: Str, points: [(Int, Int)], hand: Hand = :mouse) {
  stroke(tab, hand, css(plot), points.map(((hour, mw)) => place_in(tab, plot, hour, mw)))
}

// Only moves the mouse, for a test that does something in the middle of a drag.
pub fn aim(tab: BrowserTab, plot: Str, hour: Int, mw: Int) {
  (x, y) = place_in(tab, plot, hour, mw)
  tab.point_at(css(plot), x, y)
}

pub fn levels(tab: BrowserTab, curve: Str, hours: [Int]) -> List<Int> {
  hours.map(hour => {
    level =
      tab.attribute(css("#handle-{curve}-{hour}"), "aria-valuenow") else panic("it has no level")
    level.to_int() else panic("its level isn't a number")
  })
}

// Each hour that has water, and how much.
pub fn releases(tab: BrowserTab) -> List<(Int, Int)> {
  all = levels(tab, "release", List.filled_by(24, hour => hour))
  List.filled_by(24, hour => (hour, all[hour])).filter(((_, mw)) => mw > 0)
}

// The opening day's releases, with its morning and its evening starting at these hours.
pub fn opening_releases(morning: Int, evening: Int) -> List<(Int, Int)> {
  [
    (morning, 20), (morning + 1, 40), (morning + 2, 20),
    (evening, 30), (evening + 1, 60), (evening + 2, 50), (evening + 3, 20),
  ]
}

pub fn pick(tab: BrowserTab, hour: Int) { tab.type("Time of day", "{2 * hour}") }

pub fn lock_before(tab: BrowserTab, hour: Int) {
  pick(tab, hour)
  tab.click("Lock before {hour.zero_pad(2)}:00")
}

pub fn open_locked(hour: Int) -> BrowserTab {
  tab = open_tab("/")
  lock_before(tab, hour)
  tab
}

// The curve is "Demand", "Supply" or "Water", and the hour is the one that's picked.
pub fn enter_level(tab: BrowserTab, curve: Str, text: Str) {
  tab.type("{curve} in this hour", text)
  tab.press("enter")
}

// A bar's tooltip.
pub fn tip(tab: BrowserTab, hour: Int) -> Text {
  tab.attribute(css("#worth-{hour}"), "data-tip") else panic("the bar has no tooltip")
}

pub fn hours_where(is_wanted: fn(Int) -> Bool) -> List<Int> {
  List.filled_by(24, hour => Int(hour)).filter(is_wanted)
}

// The hours whose bars have a "!".
pub fn marked_hours(tab: BrowserTab) -> List<Int> {
  hours_where(hour => tab.texts(css("#worth-{hour} .worsens")) == ["!"])
}
