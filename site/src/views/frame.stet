// What's under the pointer in a plot.
import ../rules/clock { hour_of, middle_of }
import ../rules/curve { Curve }
import ../rules/plan { Plan }
import ../rules/stroke { Point, nearest }
import ./axes { period_at, share_of_day }

// How close a press has to be to a curve to pick it up, in pixels.
const mouse_reach = 14.0
const finger_reach = 24.0
const dot_radius = 5.0

// A plot as it was at some event: the level at its top, and how far down the window that edge was.
pub data Frame { top_mw: Int, top_edge_y: F64 }

pub fn Frame.new(event: PointerEvent, top_mw: Int) -> Frame {
  Frame { top_mw, top_edge_y: event.client_y - event.y }
}

// Whether the plot itself is no longer where it was in the window.
pub fn Frame.has_plot_shifted(self, event: PointerEvent) -> Bool {
  (Frame(event, @top_mw).top_edge_y - @top_edge_y).abs() > 0.5
}

pub fn Frame.point_of(self, event: PointerEvent) -> Point {
  share = 1.0 - (event.client_y - @top_edge_y) / event.height
  mw = (share * F64(@top_mw)).round().to_int_clamped(-@top_mw, 2 * @top_mw)
  Point { hour: hour_of(period_at(event)), mw }
}

// A curve that's near enough to pick up, and how far above the pointer it is.
pub data Grip { curve: Curve, offset_mw: Int, is_on_dot: Bool }

pub fn Frame.grip(self, plan: Plan, curves: [Curve], event: PointerEvent) -> Grip? {
  point = @point_of(event)
  (curve, offset_mw) = try nearest(plan, curves, point)
  pixels_up = F64(offset_mw.abs()) * event.height / F64(@top_mw)
  if pixels_up > if event.touch { finger_reach } else { mouse_reach } { return none }

  pixels_across = (event.x - event.width * share_of_day(middle_of(point.hour)) / 100.0).abs()
  Grip { curve, offset_mw, is_on_dot: max(pixels_across, pixels_up) <= dot_radius }
}
