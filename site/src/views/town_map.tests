import test_tabs { css, open_tab, wait }
import ./gestures { stroke }

with test_tabs

test "the town shows who's off, who's surging and who's next" {
  tab = open_tab("/")
  tab.type("Time of day", "18")
  expect tab.texts(css(".town h2")) == ["09:00"]
  expect tab.texts(css(".is-dark b")) == ["Northgate", "Orchard"]
  expect tab.texts(css("#people-off")) == ["65,000 people without power"]
  captions = ["hillcrest", "northgate", "college", "hospital"].flat_map(
    name => tab.texts(css("#tile-{name} small"))
  )
  expect captions == ["Back, surging", "Off until 10:00", "On until 10:00", "Protected"]
}

test "the town says when it's still short" {
  tab = open_tab("/")
  expect tab.texts(css("#people-off")) == ["264,000 people without power, and still short"]
  tab.type("Time of day", "0")
  expect tab.texts(css("#people-off")) == ["Nobody is switched off"]
}

test "the day plays round past midnight until it's paused" {
  tab = open_tab("/")
  tab.click("Play the day")
  wait(5s)
  expect tab.texts(css(".town h2")) == ["00:30"]
  tab.click("Pause")
  wait(5s)
  expect tab.texts(css(".town h2")) == ["00:30"]
}

test "going to a field stops the clock, so the hour can't change under what's typed" {
  tab = open_tab("/")
  tab.click("Play the day")
  tab.focus("Supply in this hour")
  wait(5s)
  expect tab.texts(css(".town h2")) == ["19:00"]
}

test "a press on the timetable goes to that time" {
  tab = open_tab("/")
  stroke(tab, :mouse, css(".overlay"), [(tab.bounding_box(css(".overlay")).width * 0.51, 10.0)])
  expect tab.texts(css(".town h2")) == ["12:00"]
}
