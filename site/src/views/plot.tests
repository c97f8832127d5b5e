import test_tabs { css, open_tab }
import ./gestures { aim, drag, levels, open_touch_tab }

with test_tabs

test "the timetable follows the supply while it's being dragged" {
  tab = open_tab("/")
  aim(tab, "#power", 2, 480)
  tab.pointer_down()
  aim(tab, "#power", 2, 310)
  expect tab.texts(css("#row-hillcrest .turn"))[0] == "02:00–03:00"
  tab.pointer_up()
  aim(tab, "#power", 5, 100)
  expect levels(tab, "supply", [1, 2, 3, 5]) == [480, 310, 480, 480]
  expect tab.is_focused("Supply at 02:00")
}

test "a sweep redraws the hours that it crosses, and only on its own curve" {
  tab = open_tab("/")
  drag(tab, "#power", [(0, 360), (3, 660)])
  expect levels(tab, "demand", [0, 1, 2, 3, 4]) == [360, 460, 560, 660, 325]
  expect levels(tab, "supply", [1, 2]) == [480, 480]
}

test "a drag with Shift held moves the whole curve" {
  tab = open_tab("/")
  tab.key_down("shift")
  drag(tab, "#power", [(2, 480), (2, 580)])
  expect levels(tab, "supply", [0, 12, 19]) == [580, 680, 500]
}

test "a click on a curve, or a drag that misses both, changes nothing" {
  tab = open_tab("/")
  drag(tab, "#power", [(2, 490)])
  drag(tab, "#power", [(2, 100), (3, 480)])
  expect levels(tab, "supply", [2, 3]) == [480, 480] and levels(tab, "demand", [2, 3]) == [320, 315]
}

test "the keys move along a curve and change it, as far as its limits" {
  tab = open_tab("/")
  tab.press_in("Demand at 19:00", "up")
  tab.press("left")
  tab.press("down")
  expect levels(tab, "demand", [18, 19]) == [695, 715]
  for _ in 0..3 { tab.press("pageup") }
  expect levels(tab, "demand", [18]) == [800]
  tab.press_in("Supply at 23:00", "right")
  expect tab.is_focused("Supply at 23:00")
}

test "a finger drags a curve, and a second finger is ignored" {
  tab = open_touch_tab()
  box = tab.bounding_box(css("#power"))
  x = box.width * 2.5 / 24.0
  tab.finger_down(css("#power"), x, box.height * 0.4)
  tab.finger_down(css("#water"), x, 10.0, finger: 2)
  tab.finger_move(css("#power"), x, box.height * 0.75)
  tab.finger_up(finger: 2)
  tab.finger_up()
  expect levels(tab, "supply", [2]) == [200] and levels(tab, "release", [2]) == [0]
}

test "a thumb that rests on the power chart doesn't release the reservoir" {
  tab = open_touch_tab()
  water = tab.bounding_box(css("#water"))
  tab.finger_down(css("#power"), 10.0, 10.0)
  tab.finger_down(css("#water"), water.width * 4.5 / 24.0, water.height * 0.9, finger: 2)
  tab.finger_move(css("#power"), 13.0, 12.0)
  tab.finger_up(finger: 2)
  tab.finger_up()
  expect levels(tab, "release", [0, 1, 2, 3]) == [0, 0, 0, 0]
}

// The first finger holds the supply, holds the water, or rests on neither.
test "whatever a second finger does, the curves end as the first alone would leave them" {
  (plot, height) = each(("#power", 0.4), ("#water", 0.6), ("#power", 0.05))
  other = each(css("#power"), css("#water"), "Restart surge")
  expect curves_after_touch(plot, height, other) == curves_after_touch(plot, height, none)
}

fn curves_after_touch(plot: Str, height: F64, other: Str?) -> List<Text> {
  tab = open_touch_tab(browser: if other is none { "one finger" } else { "two fingers" })
  tab.resize(1280, 1200)
  box = tab.bounding_box(css(plot))
  x = box.width * 2.5 / 24.0
  tab.finger_down(css(plot), x, box.height * height)
  if other is some(target) { tab.finger_down(target, 60.0, 10.0, finger: 2) }
  tab.finger_move(css(plot), x, box.height * 0.75)
  if other is some(target) {
    tab.finger_move(target, 140.0, 10.0, finger: 2)
    tab.finger_up(finger: 2)
  }

  tab.finger_up()
  ["#power .curve.supply", "#power .curve.demand", "#water .curve"].map(
    curve => tab.attribute(css(curve), "d") else panic("it isn't drawn")
  )
}

test "a dot at zero can be picked up by its lower half, and dragged past the top" {
  tab = open_tab("/")
  drag(tab, "#water", [(2, -3), (2, 200)])
  expect levels(tab, "release", [2]) == [120]
}
