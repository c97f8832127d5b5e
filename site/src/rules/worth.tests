import ./lock
import ./plain
import ./reservoir { Stored }
import ./samples { Replan, Sketch, flat_plan }
import ./scenarios { Scenario }
import ./standing { Terms }

// At 03:00, Hillcrest goes off. At 10:00, Northgate and Orchard do.
fn two_gaps(stored: Int) -> Plan {
  var plan = flat_plan(500, stored: stored)
  plan.supply[3] = 480
  plan.supply[10] = 460
  plan
}

test "the best hour is the one that spares the most people" {
  worths = of_next_lot(two_gaps(100))

  // Water at 03:00 hands Hillcrest's turn on to 10:00, so it's Orchard that's spared.
  expect worths.filter(worth => worth.spared != 0)
    == [Worth { hour: 3, mwh: 40, spared: 24_000 }, Worth { hour: 10, mwh: 40, spared: 65_000 }]
  expect best(worths) == worths[10]
}

test "the last of the water is a smaller lot" {
  expect of_next_lot(two_gaps(15))[10] == Worth { hour: 10, mwh: 15, spared: 24_000 }
}

test "an empty reservoir has no best hour" { expect best(of_next_lot(two_gaps(0))) is none }

test "released water is worth what it spares, and nothing in an hour with no gap" {
  worths = of_released(two_gaps(100).with_release(10, 40).with_release(15, 60))
  expect worths[10] == Worth { hour: 10, mwh: 40, spared: 65_000 }
  expect worths[15] == Worth { hour: 15, mwh: 60, spared: 0 }
}

test "taking the advice spares just what it said" (sketch: Sketch) {
  plan = sketch.plan()
  advice = best(of_next_lot(plan)) else return
  after = plan.with_release(advice.hour, plan.reservoir.releases[advice.hour] + advice.mwh)
  expect after.reservoir.left() == plan.reservoir.left() - advice.mwh
  expect person_hours(after) == person_hours(plan) - advice.spared
}

fn plain_toll(plan: Plan) -> Toll {
  slots = plain.first_day(plan)
  (dark, at_risk) = plain.person_hours(slots)
  Toll { dark, at_risk, short_periods: slots.count(slot => slot.short_kw > 0) }
}

// The person-hours that going from one toll to another spares.
fn plain_saving(from: Toll, to: Toll) -> Int { from.dark + from.at_risk - to.dark - to.at_risk }

// Both of these days fall short, so the bars have to count the people at risk.
test "every bar is what the plain scheduler finds" {
  plan = each(Scenario.breakdown, Scenario.cold_snap).plan()
  now = plain_toll(plan)
  (released, next_lots) = (of_released(plan), of_next_lot(plan))
  for hour, mwh in plan.reservoir.releases {
    expect released[hour].spared == plain_saving(plain_toll(plan.with_release(hour, 0)), now)
    expect next_lots[hour].spared
      == plain_saving(now, plain_toll(plan.with_release(hour, mwh + 40)))
  }
}

// Tries more water in each hour with the plain scheduler, and keeps the first that does the most
// good without worsening the shortfall.
fn expect_plain_advice(plan: Plan) {
  (now, lots) = (plain_toll(plan), of_next_lot(plan))
  var best_hour: Int? = none, most = 0
  for hour, mwh in plan.reservoir.releases {
    then = plain_toll(plan.with_release(hour, mwh + 40))
    if then.short_periods > now.short_periods or then.at_risk > now.at_risk {
      expect lots[hour].worsens_to == then
      continue
    }

    expect lots[hour].worsens_to is none
    spared = plain_saving(now, then)
    if spared > most { (best_hour, most) = (hour, spared) }
  }

  expect best(lots).map(lot => Int(lot.hour)) == best_hour
}

test "each scenario's marks and best hour are what the plain scheduler finds" {
  expect_plain_advice(each(Scenario.all).plan())
}

test "so are those of a scenario with other terms and another store" (
  scenario: Scenario,
  terms: Terms,
  stored: Stored,
) {
  var plan = scenario.plan()
  plan.terms = terms
  plan.resize_store(stored)
  expect_plain_advice(plan)
}

test "the best of the released water may be water that has worsened the shortfall" {
  worths = of_released(Scenario.cold_snap.plan().with_release(4, 40))
  expect best(worths) == Worth { hour: 4, mwh: 40, spared: 63_622 }
}

test "a locked hour is worth nothing, and the hour at the lock still counts" {
  plan = two_gaps(100).with_release(3, 10).with_release(10, 20)
  expect best(of_next_lot(lock.before(plan, 10)))?.hour == 10
  expect best(of_released(lock.before(plan, 10)))?.hour == 10
  expect best(of_next_lot(lock.before(plan, 11))) is none
  expect best(of_released(lock.before(plan, 11))) is none
}

test "a replanned scenario's marks and best hour are what the plain scheduler finds" (
  scenario: Scenario,
  replan: Replan,
) {
  plan = replan.applied_to(scenario.plan())
  expect_plain_advice(plan)
  expect of_next_lot(plan)[..replan.hour]
    .all(lot => lot == Worth { hour: lot.hour, mwh: 0, spared: 0 })
}
