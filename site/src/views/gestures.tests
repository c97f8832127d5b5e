// Steps that the page tests share.
import json
import test_tabs { BrowserTab, css, open_blank_tab, open_tab }
import ../rules/plan { Plan }

pub fn open_plan(plan: Plan) -> BrowserTab {
  tab = open_tab("/")
  tab.store(:local, "blackout-turns", json.encode(plan))
  tab
}

pub fn open_touch_tab(browser: Str = "tab") -> BrowserTab {
  tab = open_blank_tab(browser: browser)
  tab.add_touch_screen()
  tab.visit("/")
  tab
}

pub fn open_phone() -> BrowserTab {
  tab = open_touch_tab()
  tab.resize(390, 844)
  tab
}

// Points at a level in the middle of an hour. The plot is "#power" or "#water".
pub fn aim(tab: BrowserTab, plot: Str, hour: Int, mw: Int) {
  box = tab.bounding_box(css(plot))
  top = if plot == "#water" { 120.0 } else { 800.0 }
  tab.point_at(css(plot), box.width * (F64(hour) + 0.4) / 24.0, box.height * (1.0 - F64(mw) / top))
}

pub fn drag(tab: BrowserTab, plot: Str, from: (Int, Int), to: (Int, Int)) {
  aim(tab, plot, from.0, from.1)
  tab.pointer_down()
  aim(tab, plot, to.0, to.1)
  tab.pointer_up()
}

pub fn levels(tab: BrowserTab, curve: Str, hours: [Int]) -> List<Int> {
  hours.map(hour => {
    level =
      tab.attribute(css("#handle-{curve}-{hour}"), "aria-valuenow") else panic("it has no level")
    level.to_int() else panic("its level isn't a number")
  })
}

pub fn pick(tab: BrowserTab, hour: Int) { tab.type("Time of day", "{2 * hour}") }

pub fn lock_before(tab: BrowserTab, hour: Int) {
  pick(tab, hour)
  tab.click("Lock before {hour.zero_pad(2)}:00")
}

pub fn open_locked(hour: Int) -> BrowserTab {
  tab = open_tab("/")
  lock_before(tab, hour)
  tab
}

pub fn set_supply(tab: BrowserTab, hour: Int, mw: Int) {
  pick(tab, hour)
  tab.type("Supply in this hour", "{mw}")
  tab.press("enter")
}
