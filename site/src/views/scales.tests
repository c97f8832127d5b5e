import test_tabs { BrowserTab, css, open_tab }
import ./gestures { drag, levels, middle_of, open_phone, press_over, stroke }

with test_tabs

fn expect_opening_day(tab: BrowserTab) {
  expect levels(tab, "release", [23]) == [0] and levels(tab, "demand", [23]) == [415]
  expect tab.is_disabled("Undo")
}

fn number(plot: Str, mw: Int) -> Text { css(".lane:has({plot}) span", text: "{mw}") }

test "a click on a number beside a chart changes nothing" {
  tab = open_tab("/")
  tab.resize(1366, 768)
  for mw in 0..=800 by 200 { press_over(tab, :mouse, number("#power", mw)) }
  for mw in 0..=120 by 60 { press_over(tab, :mouse, number("#water", mw)) }
  expect_opening_day(tab)

  drag(tab, "#water", [(23, 0), (23, 40)])
  expect tab.texts(css("#water-left")) == ["80 of 360 MWh left"]
  press_over(tab, :mouse, number("#water", 0))
  expect levels(tab, "release", [23]) == [40]
}

test "a swipe from a number beside a chart scrolls the page" {
  tab = open_phone()
  for label in [number("#water", 60), number("#power", 400)] {
    before = tab.bounding_box(css("html")).y
    (x, y) = middle_of(tab, label)
    stroke(tab, :finger, css("html"), [(x, y), (x, y - 100.0)])
    expect tab.bounding_box(css("html")).y < before - 50.0
  }

  expect_opening_day(tab)
}
