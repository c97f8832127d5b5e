// The plan that's on the scheduler's desk, and what follows from it.
import ./rules/plan { Plan }
import ./rules/scenarios { Scenario }
import ./rules/timetable { Timetable }
import ./rules/toll { Toll }

pub var scenario = Scenario.breakdown
pub live plan: Plan = @scenario.plan()
pub live timetable = Timetable(@plan)
pub live toll = Toll(@timetable)

pub fn load(chosen: Scenario) { @scenario = chosen }
