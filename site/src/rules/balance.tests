import ./samples { flat_plan }
import ./timetable { Timetable }

test "two blocks come back with a surge as three others go off" {
  var plan = flat_plan(450, stored: 10).with_release(1, 10)
  plan.terms.surge = 20
  balance = Balance(plan, Timetable(plan).periods[2])
  expect balance
    == Balance { demand_kw: 500_000, surge_kw: 13_000, shed_kw: 80_000, available_kw: 460_000 }
  expect balance.load_kw() == 433_000
}
