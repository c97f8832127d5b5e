import ./plain
import ./samples { Sketch, barely_short_plan, flat_plan, only_hillcrest_can_go_off }

test "an hour off for Hillcrest and Northgate is 68,000 person-hours" {
  var plan = flat_plan(500)
  plan.supply[5] = 460
  expect Toll(Timetable(plan)) == Toll { dark: 68_000, at_risk: 0, short_periods: 0 }
}

test "a shortfall puts its share of the connected people at risk" {
  var plan = only_hillcrest_can_go_off(flat_plan(500))
  plan.supply[5] = 423

  // With Hillcrest off, 453,000 people draw 470 MW, and a tenth of that is missing.
  expect Toll(Timetable(plan)) == Toll { dark: 27_000, at_risk: 45_300, short_periods: 2 }
}

test "a day with no demand and no supply costs nothing" {
  var plan = flat_plan(0)
  plan.demand.fill(0)
  expect Toll(Timetable(plan)).person_hours() == 0
}

// That's 480,000 people, with 1 kW missing from 1,001, for half an hour.
test "a shortfall of one kilowatt is counted" {
  expect Toll(Timetable(barely_short_plan())) == Toll { dark: 0, at_risk: 240, short_periods: 1 }
}

test "the toll matches a plain count, and no shortfall is free" (sketch: Sketch) {
  toll = Toll(Timetable(sketch.plan()))
  expect (toll.dark, toll.at_risk) == plain.person_hours(plain.first_day(sketch.plan()))
  expect (toll.at_risk > 0) == (toll.short_periods > 0)
}
