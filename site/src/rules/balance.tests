import ./samples { Sketch, flat_plan }
import ./timetable { Timetable }
import ./town { Block }

test "two blocks come back with a surge as three others go off" {
  var plan = flat_plan(450, stored: 10).with_release(1, 10)
  plan.terms.surge = 20
  balance = Balance(plan, Timetable(plan).periods[2])
  expect balance
    == Balance { demand_kw: 500_000, surge_kw: 13_000, shed_kw: 80_000, available_kw: 460_000 }
  expect balance.load_kw() == 433_000
}

test "every period's sum comes to its load and its shortfall" (sketch: Sketch) {
  plan = sketch.plan()
  for period in Timetable(plan).periods {
    balance = Balance(plan, period)
    expect balance.load_kw() == period.draws_kw.sum()
    expect max(0, balance.load_kw() - balance.available_kw) == period.short_kw

    // Each block's surge is rounded up to a whole kilowatt.
    back =
      Block.all.filter(block => period.before[Int(block)].is_off and not period.is_off[Int(block)])
    demand = plan.demand[period.number / 2]
    expect balance.surge_kw
      == back.sum(block => (demand * block.share * plan.terms.surge).ceil_div(10))
  }
}
