// Turns what a pointer does in a plot into a stroke on the desk.
import ../desk
import ../moment
import ../rules/curve { Curve }
import ../rules/stroke { Stroke }
import ./axes { period_at }
import ./frame { Frame }
import ./handle
import ./scales { is_on_scale }

// There's only one stroke at a time, so while this pointer is down, every plot ignores the others.
var pointer: Int? = none

// If the plot `is_canvas`, a press away from its curve brings the curve there.
pub helper dragging(curves: List<Curve>, top_mw: Int, is_canvas: Bool) {
  pub var hovered: Curve? = none

  // A press enters any level that's being typed, which can move the plot or change its scale. So a
  // drag goes by the plot as it was when it was pressed.
  pub var pressed: Frame? = none
  pub var did_plot_shift = false

  pub fn press(event: PointerEvent) {
    if event.button != 0 or @pointer is not none or is_on_scale(event) { return }
    frame = Frame(event, top_mw)
    @pointer = event.id
    @pressed = frame

    // A dot that's pressed is picked up, even if picking the time enters a level that moves it.
    at_first = frame.grip(desk.plan, curves, event)
    moment.go_to(period_at(event))
    found = if at_first?.is_on_dot == true {
      at_first
    } else {
      frame.grip(desk.plan, curves, event)
    }

    point = frame.point_of(event)
    if found is some(grip) {
      desk.begin_stroke(
        Stroke(desk.plan, grip.curve, point, offset: grip.offset_mw, is_whole: event.shift)
      )
    } else if is_canvas {
      desk.begin_stroke(Stroke(desk.plan, curves[0], point, is_whole: event.shift))
      desk.move_stroke(point)
    }
  }

  pub fn move(event: PointerEvent) {
    if @pointer is none {
      @hovered = if is_on_scale(event) {
        none
      } else {
        Frame(event, top_mw).grip(desk.plan, curves, event)?.curve
      }
    } else if @pointer == event.id {
      moment.go_to(period_at(event))
      desk.move_stroke((@pressed else Frame(event, top_mw)).point_of(event))
    }
  }

  pub fn leave() { @hovered = none }

  pub fn let_go(event: PointerEvent, keeps_change: Bool) {
    if @pointer != event.id { return }
    @pointer = none
    @did_plot_shift = @pressed.take() is some(frame) and frame.has_plot_shifted(event)
    curve = desk.held_curve else return
    if keeps_change { desk.finish() } else { desk.cancel() }
    if not event.touch { handle.focus(curve, moment.hour) }
  }
}

// The element that hears a drag, and keeps the browser from taking a touch for itself.
pub view DragArea(drag: dragging, children: view(), ...div) {
  <div
    on.pointerdown={drag.press(event)}
    on.pointermove={drag.move(event)}
    on.pointerup={drag.let_go(event, true)}
    on.pointercancel={drag.let_go(event, false)}
    on.pointerleave={drag.leave()}
    // A touch just inside the plot may be sent to a number, from which it would scroll.
    on.touchmove={if drag.pressed is not none { event.prevent_default() }}
    // A tap's click would go to whatever has taken the plot's place.
    on.touchend={if drag.did_plot_shift { event.prevent_default() }}
    ...
  >
    children()
  </div>
}
