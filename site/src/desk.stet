// The plan that's on the scheduler's desk, and what follows from it.
import ./rules/scenarios { Scenario }
import ./rules/timetable { Timetable }
import ./rules/toll { Toll }
import ./rules/town { Block }

pub var plan = Scenario.breakdown.plan()
pub live timetable = Timetable(@plan)
pub live toll = Toll(@timetable)

pub fn load(scenario: Scenario) { @plan = scenario.plan() }

pub fn toggle_protection(block: Block) {
  @plan.is_protected[Int(block)] = not @plan.is_protected[Int(block)]
}
