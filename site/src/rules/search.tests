import ./lock
import ./samples { Sketch, flat_plan }
import ./scenarios { Scenario }

fn finished(plan: Plan) -> Plan {
  var search = Search(plan)
  while not search.is_done() { search.step() }
  search.plan
}

test "water goes to the gaps, and what isn't needed stays in the store" {
  var plan = flat_plan(500, stored: 200).with_release(15, 90)
  plan.supply[3] = 480
  plan.supply[10] = 460
  reservoir = finished(plan).reservoir
  expect reservoir.releases[3] == 20 and reservoir.releases[10] == 40 and reservoir.left() == 140
}

test "the evening breakdown ends up with no shortfall, and less darkness" {
  plan = Scenario.breakdown.plan()
  toll = Toll(Timetable(finished(plan)))
  expect toll.short_periods == 0 and toll.dark < Toll(Timetable(plan)).dark
}

test "a step changes only the releases, and never for the worse" (sketch: Sketch) {
  plan = sketch.plan()
  var search = Search(plan)
  search.step()
  expect search.plan == Plan { ..plan, reservoir: search.plan.reservoir }
  expect search.plan.reservoir.stored == plan.reservoir.stored
  (before, after) = (Toll(Timetable(plan)), Toll(Timetable(search.plan)))
  expect (after.at_risk, after.dark) <= (before.at_risk, before.dark)
}

test "the search leaves a locked hour's gap and its wasted water, and spends the rest" {
  var plan = flat_plan(500, stored: 200).with_release(5, 90).with_release(15, 90)
  plan.supply[3] = 400
  plan.supply[10] = 460
  reservoir = finished(lock.before(plan, 10)).reservoir
  expect [3, 5, 10, 15].map(hour => Int(reservoir.releases[hour])) == [0, 90, 40, 0]
}
