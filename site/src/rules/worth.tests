import ./plain
import ./samples { Sketch, flat_plan }
import ./scenarios { Scenario }

// At 03:00, Hillcrest goes off. At 10:00, Northgate and Orchard do.
fn two_gaps(stored: Int) -> Plan {
  var plan = flat_plan(500, stored: stored)
  plan.supply[3] = 480
  plan.supply[10] = 460
  plan
}

test "the best hour is the one that spares the most people" {
  worths = of_next_lot(two_gaps(100))

  // Water at 03:00 hands Hillcrest's turn on to 10:00, so it's Orchard that's spared.
  expect worths.filter(worth => worth.spared != 0)
    == [Worth { hour: 3, mwh: 40, spared: 24_000 }, Worth { hour: 10, mwh: 40, spared: 65_000 }]
  expect best(worths) == worths[10]
}

test "the last of the water is a smaller lot" {
  expect of_next_lot(two_gaps(15))[10] == Worth { hour: 10, mwh: 15, spared: 24_000 }
}

test "an empty reservoir has no best hour" { expect best(of_next_lot(two_gaps(0))) is none }

test "released water is worth what it spares, and nothing in an hour with no gap" {
  worths = of_released(two_gaps(100).with_release(10, 40).with_release(15, 60))
  expect worths[10] == Worth { hour: 10, mwh: 40, spared: 65_000 }
  expect worths[15] == Worth { hour: 15, mwh: 60, spared: 0 }
}

test "taking the advice spares just what it said" (sketch: Sketch) {
  plan = sketch.plan()
  advice = best(of_next_lot(plan)) else return
  after = plan.with_release(advice.hour, plan.reservoir.releases[advice.hour] + advice.mwh)
  expect after.reservoir.left() == plan.reservoir.left() - advice.mwh
  expect person_hours(after) == person_hours(plan) - advice.spared
}

fn plain_total(plan: Plan) -> Int {
  (dark, at_risk) = plain.person_hours(plain.first_day(plan))
  dark + at_risk
}

// Both of these days fall short, so the bars have to count the people at risk.
test "every bar is what the plain scheduler finds" {
  plan = each(Scenario.breakdown, Scenario.cold_snap).plan()
  now = plain_total(plan)
  (released, next_lots) = (of_released(plan), of_next_lot(plan))
  for hour, mwh in plan.reservoir.releases {
    expect released[hour].spared == plain_total(plan.with_release(hour, 0)) - now
    expect next_lots[hour].spared == now - plain_total(plan.with_release(hour, mwh + 40))
  }
}
