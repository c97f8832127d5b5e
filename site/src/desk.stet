// The plan that's on the scheduler's desk, and what follows from it.
import ./rules/clock { Hour }
import ./rules/curve { Curve }
import ./rules/plan { Plan }
import ./rules/scenarios { Scenario }
import ./rules/stroke { Point, Stroke }
import ./rules/timetable { Timetable }
import ./rules/toll { Toll }
import ./rules/town { Block }

// `settled` is the plan without any drag that's under way.
pub var settled = Scenario.breakdown.plan()
pub var stroke: Stroke? = none

pub live plan: Plan = @stroke?.plan else @settled
pub live timetable = Timetable(@plan)
pub live toll = Toll(@timetable)

// Every change ends here. It's made to the plan that's showing, so it takes in any drag so far.
fn change(make_change: fn(edit Plan)) {
  var next = copy @plan
  make_change(edit next)
  cancel()
  @settled = next
}

pub fn cancel() { @stroke = none }

pub fn finish() {
  change(_ => {})
}

pub fn begin_stroke(stroke: Stroke) { @stroke = stroke }

pub fn move_stroke(point: Point) {
  if edit @stroke is some(stroke) { stroke.move_to(point) }
}

pub fn load(scenario: Scenario) { change(it => it = scenario.plan()) }

pub fn set_level(curve: Curve, hour: Hour, mw: Int) { change(it => curve.set(edit it, hour, mw)) }

pub fn toggle_protection(block: Block) {
  change(it => it.is_protected[Int(block)] = not it.is_protected[Int(block)])
}
