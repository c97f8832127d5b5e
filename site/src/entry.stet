// A level that's typed in a field is entered by Enter, or as soon as anything else is used, which
// then acts as if Enter had come first. The field's own events aren't enough for that, since a
// control can be used while the field keeps the focus. So `watch` listens to the whole page.
//
// A new button or slider needs no call to enter a level. There are just two things to know:
// - A disabled button hears no press, so one that a level could enable goes by `can_press`.
// - Picking another time replaces the field, so `moment.go_to` calls `enter` first. A press on a
//   chart picks a time at once, and that's how the level is entered before a drag.
import browser
import widgets/toasts
import ./desk
import ./rules/clock { Hour }
import ./rules/curve { Curve }
import ./rules/plan { Plan }

// `typed` is none if the field doesn't hold a number.
data Entry { curve: Curve, hour: Hour, typed: Int? }

const level_field = ".level-field"

var waiting: Entry? = none

// The plan that entering the level would give, if that's a change.
live next_plan = if @waiting is some(entry) { entry.change_to(desk.plan) } else { none }

fn Entry.change_to(self, plan: Plan) -> Plan? {
  var next = copy plan
  @curve.set(edit next, @hour, try @typed)
  if next == plan { none } else { next }
}

// Whether a button can act now, or could in the plan that the level would change this one to.
pub fn can_press(now: Bool, once_entered: fn(Plan) -> Bool) -> Bool {
  now or (@next_plan is some(next) and once_entered(next))
}

// These listeners capture, so they run before any control's own handler.
pub fn watch(page: HTMLElement) {
  // A press in a field may only move the caret, and mustn't enter half of a level.
  page.on_mousedown(event => if not is_in(event, level_field) { enter_on_release() }, capture: true)

  // A slider moves before it's released, and a finger's slide isn't sent as a mouse's press.
  page.on_pointerdown(event => if is_in(event, "[type=range]") { enter() }, capture: true)

  // A screen reader or a script may click with no press.
  page.on_click(event => if is_in(event, "button") { enter() }, capture: true)
}

fn is_in(event: Event, selector: Str) -> Bool {
  event.target_element is some(target) and target.closest(selector) is not none
}

// Entering a level can move the page, and a control that moves while it's held down misses its
// click. So the level waits for the release, which comes just before the click. A finger's tap is
// sent as a mouse's press too, and a press can end without a `mouseup`.
action enter_on_release() {
  restart if running

  if @waiting is none { return }
  await Window.wait_for(["mouseup", "pointerup", "pointercancel", "contextmenu"])
  enter()
}

fn enter_unless_pressed() {
  if not enter_on_release.running { enter() }
}

pub fn enter() {
  Entry { curve, hour, typed } = @waiting.take() else return

  // Another tab may have locked the hour since the level was typed.
  if desk.plan.is_locked(hour) { return }
  mw = typed else {
    toasts.show("That isn't a whole number, so it's still {curve.level(desk.plan, hour)} MW.")
    return
  }

  desk.set_level(curve, hour, mw)
  level = curve.level(desk.plan, hour)
  if mw < 0 or mw > curve.limit {
    toasts.show("{curve.label} can be from 0 to {curve.limit} MW, so it's now {level} MW.")
  } else if level < mw {
    toasts.show("The reservoir only has enough for {level} MW in this hour.")
  }
}

pub view LevelField(curve: Curve, hour: Hour, ...input) {
  live level = curve.level(desk.plan, hour)
  live is_locked = desk.plan.is_locked(hour)
  live is_waiting = @waiting?.curve == curve
  var typed: Int? = @level

  task drop_stale_entry {
    restart on @level, hour, @is_locked

    if @is_waiting { @waiting = none }
  }

  task follow_plan {
    run while not @is_waiting
    restart on @level

    @typed = @level
  }

  <input
    key={hour}
    class="level-field"
    inputmode="numeric"
    aria-label="{curve.label} in this hour"
    disabled={@is_locked}
    value={edit @typed}
    on.input={@waiting = Entry { curve, hour, typed: @typed }}
    on.change={enter_unless_pressed()}
    on.blur={enter_unless_pressed()}
    ...
  />
}
