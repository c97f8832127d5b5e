// A chart whose curves can be dragged, or moved by the keys.
import ../desk
import ../moment
import ../rules/clock { Hour, hour_count, hour_of, period_count }
import ../rules/curve { Curve }
import ../rules/stroke { Point, Stroke, nearest, step_mw }
import ../words
import ./axes { Cursor, LockedHours, period_at, share_of_day }
import ./scales { PowerScale, is_on_scale }
import ./steps

// How close a press has to be to a curve to pick it up, in pixels.
const mouse_reach = 14.0
const finger_reach = 24.0
const dot_radius = 5.0

// There's only one stroke at a time, so while this pointer is down, every plot ignores the others.
var pointer: Int? = none

// A plot's scale, and where in the window its upper edge is.
data Frame { top: Int, y: F64 }

// `children` are drawn under the curves, in periods across and megawatts up. If the plot
// `is_canvas`, a press away from its curve brings the curve there.
pub view Plot(
  curves: List<Curve>,
  top: Int,
  grid: Int,
  is_canvas: Bool = false,
  children: view(),
  ...div,
) {
  var hovered: Curve? = none
  live held = desk.held_curve

  // A press enters any level that's being typed, which can move the plot or change its scale. So a
  // drag goes by the plot as it was when it was pressed.
  var pressed: Frame? = none
  var has_moved = false
  live scale = @pressed?.top else top

  fn point_of(event: PointerEvent) -> Point {
    y = if @pressed is some(frame) { event.client_y - frame.y } else { event.y }
    mw = ((1.0 - y / event.height) * F64(@scale)).round().to_int_clamped(-@scale, 2 * @scale)
    Point { hour: hour_of(period_at(event)), mw }
  }

  fn curve_in_reach(event: PointerEvent) -> (Curve, Int)? {
    (curve, offset) = try nearest(desk.plan, curves, point_of(event))
    pixels = F64(offset.abs()) * event.height / F64(@scale)
    if pixels <= if event.touch { finger_reach } else { mouse_reach } {
      (curve, offset)
    } else {
      none
    }
  }

  fn dot_under(event: PointerEvent) -> (Curve, Int)? {
    (curve, offset) = try curve_in_reach(event)
    across = event.x - event.width * share_of_day(point_of(event).hour * 2 + 1) / 100.0
    up = F64(offset) * event.height / F64(@scale)
    if max(across.abs(), up.abs()) <= dot_radius { (curve, offset) } else { none }
  }

  fn press(event: PointerEvent) {
    if event.button != 0 or @pointer is not none or is_on_scale(event) { return }
    @pointer = event.id
    @pressed = Frame { top, y: event.client_y - event.y }

    // A dot that's pressed is picked up, even if a level that's being typed then moves it.
    dot = dot_under(event)
    moment.go_to(period_at(event))
    point = point_of(event)
    if (dot else curve_in_reach(event)) is some((curve, offset)) {
      desk.begin_stroke(Stroke(desk.plan, curve, point, offset: offset, is_whole: event.shift))
    } else if is_canvas {
      desk.begin_stroke(Stroke(desk.plan, curves[0], point, is_whole: event.shift))
      desk.move_stroke(point)
    }
  }

  fn move(event: PointerEvent) {
    if @pointer is none {
      @hovered = if is_on_scale(event) { none } else { curve_in_reach(event).map(found => found.0) }
    }

    if @pointer != event.id { return }
    moment.go_to(period_at(event))
    desk.move_stroke(point_of(event))
  }

  fn let_go(event: PointerEvent, keeps_change: Bool) {
    if @pointer != event.id { return }
    @pointer = none
    @has_moved = @pressed.take() is some(frame) and (event.client_y - event.y - frame.y).abs() > 0.5
    curve = @held else return
    if keeps_change { desk.finish() } else { desk.cancel() }
    if not event.touch { Window.focus(handle_id(curve, moment.hour)) }
  }

  <div
    class="plot"
    class.can-drag={is_canvas or @hovered is not none}
    on.pointerdown={press(event)}
    on.pointermove={move(event)}
    on.pointerup={let_go(event, true)}
    on.pointercancel={let_go(event, false)}
    // A touch just inside the plot may be sent to a number, from which it would scroll.
    on.touchmove={if @pressed is not none { event.prevent_default() }}
    // A tap's click would go to whatever has taken the plot's place.
    on.touchend={if @has_moved { event.prevent_default() }}
    on.pointerleave={@hovered = none}
    ...
  >
    <PowerScale top_mw={@scale} step_mw={grid}/>
    <Cursor/>
    <svg
      viewBox="0 -{@scale} {period_count} {@scale}"
      preserveAspectRatio="none"
      aria-hidden="true"
    >
      <g transform="scale(1 -1)">
        children()
        for curve in curves {
          <path
            class="curve {curve.name}"
            class.active={(@held else @hovered) == curve}
            d={steps.line(curve.levels(desk.plan))}
          />
        }
      </g>
    </svg>
    <LockedHours/>
    for curve in curves {
      for hour in 0..hour_count {
        <Handle curve={curve} hour={hour} top={@scale} is_held={@held == curve}/>
      }
    }
  </div>
}

fn handle_id(curve: Curve, hour: Int) -> HtmlName { "handle-{curve.name}-{hour}" }

// Tab stops once on each curve, at the hour that the page is looking at.
view Handle(curve: Curve, hour: Hour, top: Int, is_held: Bool) {
  live level = curve.level(desk.plan, hour)
  live is_locked = desk.plan.is_locked(hour)

  fn press_key(event: KeyEvent) {
    match event.key {
      "ArrowUp" => desk.set_level(curve, hour, @level + step_mw)
      "ArrowDown" => desk.set_level(curve, hour, @level - step_mw)
      "PageUp" => desk.set_level(curve, hour, @level + 10 * step_mw)
      "PageDown" => desk.set_level(curve, hour, @level - 10 * step_mw)
      "ArrowLeft" => Window.focus(handle_id(curve, max(hour - 1, 0)))
      "ArrowRight" => Window.focus(handle_id(curve, min(hour + 1, hour_count - 1)))
      else => return
    }

    event.prevent_default()
  }

  <div
    id={handle_id(curve, hour)}
    class="handle {curve.name}"
    class.held={is_held and hour == moment.hour}
    class.locked={@is_locked}
    role="slider"
    tabindex={if hour == moment.hour { 0 } else { -1 }}
    aria-label="{curve.label} at {words.hour(hour)}"
    aria-orientation="vertical"
    aria-valuemin="0"
    aria-valuemax={curve.limit}
    aria-valuenow={@level}
    aria-valuetext="{@level} MW{if @is_locked { ", locked" } else { "" }}"
    aria-readonly={@is_locked}
    style.left="{share_of_day(hour * 2 + 1)}%"
    style.bottom="{F64(@level * 100) / F64(top)}%"
    on.focus={moment.go_to_hour(hour)}
    on.keydown={press_key(event)}
  >
    <span>"{@level} MW"</span>
  </div>
}
