import test_tabs { BrowserTab, css, open_tab }
import ./gestures { drag, levels, open_phone }

with test_tabs

fn expect_opening_day(tab: BrowserTab) {
  expect levels(tab, "release", [23]) == [0] and levels(tab, "demand", [23]) == [415]
  expect tab.is_disabled("Undo")
}

// The numbers are found by where they're drawn, as a person finds them.
fn middle_of(tab: BrowserTab, number: Str) -> (F64, F64) {
  box = tab.bounding_box(number)
  page = tab.bounding_box(css("html"))
  (box.x + box.width / 2.0 - page.x, box.y + box.height / 2.0 - page.y)
}

fn number(plot: Str, mw: Int) -> Text { css(".lane:has({plot}) span", text: "{mw}") }

fn click_number(tab: BrowserTab, plot: Str, mw: Int) {
  (x, y) = middle_of(tab, number(plot, mw))
  tab.point_at(css("html"), x, y)
  tab.pointer_down()
  tab.pointer_up()
}

test "a click on a number beside a chart changes nothing" {
  tab = open_tab("/")
  tab.resize(1366, 768)
  for mw in 0..=800 by 200 { click_number(tab, "#power", mw) }
  for mw in 0..=120 by 60 { click_number(tab, "#water", mw) }
  expect_opening_day(tab)

  drag(tab, "#water", (23, 0), (23, 40))
  expect tab.texts(css("#water-left")) == ["80 of 360 MWh left"]
  click_number(tab, "#water", 0)
  expect levels(tab, "release", [23]) == [40]
}

test "a swipe from a number beside a chart scrolls the page" {
  tab = open_phone()
  for label in [number("#water", 60), number("#power", 400)] {
    before = tab.bounding_box(css("html")).y
    (x, y) = middle_of(tab, label)
    tab.finger_down(css("html"), x, y)
    tab.finger_move(css("html"), x, y - 100.0)
    tab.finger_up()
    expect tab.bounding_box(css("html")).y < before - 50.0
  }

  expect_opening_day(tab)
}
