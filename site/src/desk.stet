// The plan that's on the scheduler's desk, and what follows from it.
import storage
import extra/undo
import widgets/toasts
import ./rules/clock { Hour }
import ./rules/curve { Curve }
import ./rules/lock
import ./rules/plan { Plan, from_text }
import ./rules/reservoir { Direction }
import ./rules/scenarios { Scenario }
import ./rules/search { Search }
import ./rules/stroke { Point, Stroke }
import ./rules/timetable { Timetable }
import ./rules/toll { Toll }
import ./rules/tomorrow
import ./rules/town { Block }

// A change that's under way shows at once, but isn't saved until it's finished.
type Work = idle | dragging(Stroke) | sliding(Plan) | searching(Plan)

live saved = storage.slot(
  "blackout-turns",
  Scenario.breakdown.plan(),
  from_text: from_text,
  on.outside_change: forget(),
)

var history = undo.History<Plan>.new()
var work = Work.idle

// `settled` is the plan without any change that's under way.
pub live settled = @saved.value

pub live plan: Plan = match @work {
  :idle => @settled
  :dragging(stroke) => stroke.plan
  :sliding(draft) | :searching(draft) => draft
}

pub live timetable = Timetable(@plan)
pub live toll = Toll(@timetable)
pub live held_curve: Curve? = if @work is :dragging(stroke) { stroke.curve } else { none }
pub live is_searching = @work is :searching(_)
pub live can_undo = @history.can_undo()
pub live can_redo = @history.can_redo()

// Every change ends here, as one step for Undo. It's made to the plan that's showing, so it takes
// in whatever was under way.
fn change(make_change: fn(edit Plan)) {
  var next = copy @plan
  make_change(edit next)
  cancel()
  if next == @settled { return }
  @history.record(@settled)
  @saved.set(next)
}

pub fn finish() {
  change(_ => {})
}

pub fn cancel() { @work = :idle }

// If a change is under way, that's the one that's undone.
pub fn go_back() {
  if @work is not :idle { return cancel() }
  var earlier = copy @settled
  if @history.undo(edit earlier) { @saved.set(earlier) }
}

pub fn go_forward() {
  cancel()
  var later = copy @settled
  if @history.redo(edit later) { @saved.set(later) }
}

// Once another tab has changed the plan, a drag or an Undo from this one would erase its work.
fn forget() {
  cancel()
  @history.clear()
}

pub fn begin_stroke(stroke: Stroke) { @work = :dragging(stroke) }

pub fn move_stroke(point: Point) {
  if edit @work is :dragging(stroke) { stroke.move_to(point) }
}

// Each preview starts from the settled plan, so a slider that's pulled back loses nothing. A
// second finger can't take a drag's place.
pub fn preview(make_change: fn(edit Plan)) {
  if @work is :dragging(_) { return }
  if @is_searching { finish() }
  var draft = copy @settled
  make_change(edit draft)
  @work = if draft == @settled { :idle } else { :sliding(draft) }
}

pub fn end_slide(keeps_change: Bool) {
  if @work is not :sliding(_) { return }
  if keeps_change { finish() } else { cancel() }
}

// Any other change takes the search's place, and so ends it.
pub action spend_water() {
  restart if running

  var search = Search(@plan)
  while not search.is_done() {
    search.step()
    @work = :searching(search.plan)
    await sleep(15ms)
    if not @is_searching { return }
  }

  toasts.show(describe_search())
  finish()
}

fn describe_search() -> Text {
  if @plan == @settled { return "No better way to spend the water was found." }
  before = Toll(Timetable(@settled))
  dark = "Person-hours in the dark: {before.dark.with_commas()} → {@toll.dark.with_commas()}."
  if before.at_risk == 0 { return dark }
  "{dark} At risk: {before.at_risk.with_commas()} → {@toll.at_risk.with_commas()}."
}

pub fn load(scenario: Scenario) { change(it => it = scenario.plan()) }

pub fn start_next_day() {
  change(it => it = tomorrow.after(it))
  toasts.show(
    "It's day {@plan.day}. The minutes off carry over, and so does the {@plan.reservoir.stored} MWh that was left."
  )
}

pub fn lock_before(hour: Hour) { change(it => it = lock.before(it, hour)) }

pub fn unlock() { change(it => it.lock = none) }

pub fn set_level(curve: Curve, hour: Hour, mw: Int) { change(it => curve.set(edit it, hour, mw)) }

pub fn move_water(direction: Direction) { change(it => it = it.with_water_moved(direction)) }

pub fn toggle_protection(block: Block) {
  change(it => it.is_protected[Int(block)] = not it.is_protected[Int(block)])
}
