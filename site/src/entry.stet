// A level that has been typed, but not entered yet. A finger can change the hour while the field
// still has the focus, so the level is kept here, where it can be entered first.
import widgets/toasts
import ./desk
import ./rules/clock { Hour }
import ./rules/curve { Curve }

data Entry { curve: Curve, hour: Hour, mw: Int }

var waiting: Entry? = none

// `typed` is none if the field doesn't hold a number.
pub fn hold(curve: Curve, hour: Hour, typed: Int?) {
  @waiting = typed.map(mw => Entry { curve, hour, mw })
}

pub fn drop(curve: Curve) {
  if @waiting?.curve == curve { @waiting = none }
}

pub fn enter() {
  Entry { curve, hour, mw } = @waiting.take() else return

  // Another tab may have locked the hour since the level was typed.
  if desk.plan.is_locked(hour) { return }
  desk.set_level(curve, hour, mw)
  level = curve.level(desk.plan, hour)
  if mw < 0 or mw > curve.limit {
    toasts.show("{curve.label} can be from 0 to {curve.limit} MW, so it's now {level} MW.")
  } else if level < mw {
    toasts.show("The reservoir only has enough for {level} MW in this hour.")
  }
}
