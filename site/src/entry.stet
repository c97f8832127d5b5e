// A level that has been typed, but not entered yet. It's kept here, so that it can be entered
// before any other control acts, even while its field still has the focus.
import widgets/toasts
import ./desk
import ./rules/clock { Hour }
import ./rules/curve { Curve }
import ./rules/plan { Plan }

// `typed` is none if the field doesn't hold a number.
data Entry { curve: Curve, hour: Hour, typed: Int? }

var waiting: Entry? = none

pub live waiting_curve = @waiting?.curve

// The plan that entering the level would give, if that's a change. A button that this plan would
// enable can be pressed already.
pub live next_plan = if @waiting is some(entry) { entry.change_to(desk.plan) } else { none }

fn Entry.change_to(self, plan: Plan) -> Plan? {
  var next = copy plan
  @curve.set(edit next, @hour, try @typed)
  if next == plan { none } else { next }
}

pub fn hold(curve: Curve, hour: Hour, typed: Int?) { @waiting = Entry { curve, hour, typed } }

pub fn drop(curve: Curve) {
  if @waiting_curve == curve { @waiting = none }
}

// Entering a level can move the page, and a control that moves while it's held down misses its
// click. So the level waits for the release, which comes just before the click. A finger's tap is
// sent as a mouse's press too, and a press can end without a `mouseup`.
pub action enter_on_release() {
  restart if running

  if @waiting is none { return }
  await Window.wait_for(["mouseup", "pointerup", "pointercancel", "contextmenu"])
  enter()
}

pub fn enter_unless_pressed() {
  if not enter_on_release.running { enter() }
}

pub fn enter() {
  Entry { curve, hour, typed } = @waiting.take() else return

  // Another tab may have locked the hour since the level was typed.
  if desk.plan.is_locked(hour) { return }
  mw = typed else {
    toasts.show("That isn't a whole number, so it's still {curve.level(desk.plan, hour)} MW.")
    return
  }

  desk.set_level(curve, hour, mw)
  level = curve.level(desk.plan, hour)
  if mw < 0 or mw > curve.limit {
    toasts.show("{curve.label} can be from 0 to {curve.limit} MW, so it's now {level} MW.")
  } else if level < mw {
    toasts.show("The reservoir only has enough for {level} MW in this hour.")
  }
}
