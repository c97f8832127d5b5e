import test_tabs { BrowserTab, css, open_tab }
import ./gestures { load_scenario }

with test_tabs

// The bottom and the height of a bar in the column for 19:00, in megawatts.
fn bar(tab: BrowserTab, selector: Str) -> List<Text> {
  ["y", "height"].map(name => {
    text = tab.attribute(css(".column:nth-child(39) {selector}"), name) else panic("it has no size")
    (text.to_float() else panic("its size isn't a number")).to_fixed(2)
  })
}

// Of 710 MW, 51% has power, and 32% surges by 30%. The supply is 400 MW, and the water is 20.
test "the column that falls short is stacked as the legend says" {
  tab = open_tab("/")
  expect bar(tab, ".served") == ["0.00", "362.10"]
  expect bar(tab, ".release") == ["400.00", "20.00"]
  expect bar(tab, ".surge") == ["362.10", "68.16"]
  expect bar(tab, ".short") == ["420.00", "10.26"]
  expect bar(tab, ".surge + .off") == ["430.26", "42.60"]
  expect bar(tab, ".off:nth-last-child(2)") == ["742.66", "35.50"]
  expect tab.count(css(".falls-short .off")) == 8
}

test "each line is drawn from its own levels" {
  tab = open_tab("/")
  for (line, step) in [
    ("#power .curve.demand", "H38V710H40"),
    ("#power .curve.supply", "H38V400H40"),
    ("#power .curve.release", "H38V420H40"),
    ("#water .curve", "H38V20H40"),
  ] {
    expect (tab.attribute(css(line), "d") else "").contains(step)
  }
}

test "the scale grows to fit a tall surge" {
  tab = open_tab("/")
  expect tab.texts(css("#power .level")).last() == "800"
  load_scenario(tab, "Cold snap")
  expect tab.texts(css("#power .level")).last() == "1000"
}
