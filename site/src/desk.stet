// The plan that's on the scheduler's desk, and what follows from it.
import storage
import extra/undo
import ./rules/clock { Hour }
import ./rules/curve { Curve }
import ./rules/plan { Plan }
import ./rules/scenarios { Scenario }
import ./rules/stroke { Point, Stroke }
import ./rules/timetable { Timetable }
import ./rules/toll { Toll }
import ./rules/town { Block }

live saved = storage.slot("blackout-turns", Scenario.breakdown.plan(), on.outside_change: forget())
var history = undo.History<Plan>.new()

// A drag of a curve is a `stroke`, and a drag of a slider is a `draft`. Either one shows at once,
// but isn't saved until it's finished.
pub var stroke: Stroke? = none
var draft: Plan? = none

// `settled` is the plan without any drag that's under way.
pub live settled = @saved.value
pub live plan: Plan = @stroke?.plan else @draft else @settled
pub live timetable = Timetable(@plan)
pub live toll = Toll(@timetable)
pub live can_undo = @history.can_undo()
pub live can_redo = @history.can_redo()

// Every change ends here, as one step for Undo. It's made to the plan that's showing, so it takes
// in any drag so far.
fn change(make_change: fn(edit Plan)) {
  var next = copy @plan
  make_change(edit next)
  cancel()
  if next == @settled { return }
  @history.record(@settled)
  @saved.set(next)
}

// In the middle of a drag, it's the drag that's undone.
pub fn go_back() {
  if @stroke is not none or @draft is not none { return cancel() }
  var earlier = copy @settled
  if @history.undo(edit earlier) { @saved.set(earlier) }
}

pub fn go_forward() {
  cancel()
  var later = copy @settled
  if @history.redo(edit later) { @saved.set(later) }
}

// Once another tab has changed the plan, a drag or an Undo from this one would erase its work.
fn forget() {
  cancel()
  @history.clear()
}

pub fn cancel() {
  @stroke = none
  @draft = none
}

// Each preview starts from the settled plan, so a slider that's pulled back loses nothing.
pub fn preview(make_change: fn(edit Plan)) {
  var next = copy @settled
  make_change(edit next)
  @draft = if next == @settled { none } else { next }
}

pub fn finish() {
  change(_ => {})
}

pub fn begin_stroke(stroke: Stroke) { @stroke = stroke }

pub fn move_stroke(point: Point) {
  if edit @stroke is some(stroke) { stroke.move_to(point) }
}

pub fn load(scenario: Scenario) { change(it => it = scenario.plan()) }

pub fn set_level(curve: Curve, hour: Hour, mw: Int) { change(it => curve.set(edit it, hour, mw)) }

pub fn toggle_protection(block: Block) {
  change(it => it.is_protected[Int(block)] = not it.is_protected[Int(block)])
}
