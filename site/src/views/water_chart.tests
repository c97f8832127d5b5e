import test_tabs { css, open_tab }
import ./gestures { drag, levels }

with test_tabs

test "drawing more water than there is stops when the reservoir is empty" {
  tab = open_tab("/")
  expect tab.texts(css("#water-left")) == ["120 of 360 MWh left"]
  drag(tab, "#water", (0, 50), (4, 50))
  expect levels(tab, "release", [0, 1, 2, 3, 4]) == [50, 50, 20, 0, 0]
  expect tab.texts(css("#water-left")) == ["0 of 360 MWh left"]
  expect tab.texts(css("#best-next")) == ["No water is left. Lower one hour to raise another."]
  expect tab.is_disabled("Release it")
}

test "lowering one hour gives its water back" {
  tab = open_tab("/")
  drag(tab, "#water", (17, 60), (17, 15))
  expect tab.texts(css("#water-left")) == ["165 of 360 MWh left"]
}

test "the tank is as full as the share of water that's left" {
  tab = open_tab("/")
  tab.type("Stored water", "960")
  expect (tab.attribute(css(".tank div"), "style") else "").contains("height: 75%")
}

// The 120 MWh that's left is enough for 5 MW more in each hour.
test "lifting the whole curve further than the store allows lifts every hour alike" {
  tab = open_tab("/")
  tab.key_down("shift")
  drag(tab, "#water", (17, 60), (17, 80))
  expect levels(tab, "release", [0, 5, 6, 17, 23]) == [5, 5, 5, 65, 5]
}
