// The dot for one hour of a curve, which the keys can move.
import ../desk
import ../moment
import ../rules/clock { Hour, hour_count, middle_of }
import ../rules/curve { Curve }
import ../rules/stroke { step_mw }
import ../words
import ./axes { share_of_day }

fn handle_id(curve: Curve, hour: Int) -> HtmlName { "handle-{curve.name}-{hour}" }

pub fn focus(curve: Curve, hour: Int) { Window.focus(handle_id(curve, hour)) }

// Tab stops once on each curve, at the hour that the page is looking at.
pub view Handle(curve: Curve, hour: Hour, top_mw: Int, is_held: Bool) {
  live level = curve.level(desk.plan, hour)
  live is_locked = desk.plan.is_locked(hour)

  fn press_key(event: KeyEvent) {
    match event.key {
      "ArrowUp" => desk.set_level(curve, hour, @level + step_mw)
      "ArrowDown" => desk.set_level(curve, hour, @level - step_mw)
      "PageUp" => desk.set_level(curve, hour, @level + 10 * step_mw)
      "PageDown" => desk.set_level(curve, hour, @level - 10 * step_mw)
      "ArrowLeft" => focus(curve, max(hour - 1, 0))
      "ArrowRight" => focus(curve, min(hour + 1, hour_count - 1))
      else => return
    }

    event.prevent_default()
  }

  <div
    id={handle_id(curve, hour)}
    class="handle {curve.name}"
    class.held={is_held and hour == moment.hour}
    class.locked={@is_locked}
    role="slider"
    tabindex={if hour == moment.hour { 0 } else { -1 }}
    aria-label="{curve.label} at {words.hour(hour)}"
    aria-orientation="vertical"
    aria-valuemin="0"
    aria-valuemax={curve.limit}
    aria-valuenow={@level}
    aria-valuetext="{@level} MW{if @is_locked { ", locked" } else { "" }}"
    aria-readonly={@is_locked}
    style.left="{share_of_day(middle_of(hour))}%"
    style.bottom="{F64(@level * 100) / F64(top_mw)}%"
    on.focus={moment.go_to_hour(hour)}
    on.keydown={press_key(event)}
  >
    <span>"{@level} MW"</span>
  </div>
}
