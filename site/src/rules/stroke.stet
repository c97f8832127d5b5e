// One drag of a curve, from the press to the release.
import ./clock { Hour, hour_count }
import ./curve { Curve }
import ./plan { Plan }

// A dragged level is a multiple of this.
pub const step_mw = 5

pub data Point { hour: Hour, mw: Int }

// Returns the curve that passes closest to a point, and how many megawatts above the point it is.
pub fn nearest(plan: Plan, curves: [Curve], point: Point) -> (Curve, Int)? {
  curves.map(curve => (curve, curve.level(plan, point.hour) - point.mw)).min_by(it => it.1.abs())
}

// `offset` is how far above the pointer the curve was when it was picked up. Keeping that stops the
// curve from jumping. A stroke that's `is_whole` lifts the whole curve, and any other redraws the
// hours that it crosses.
pub type Stroke {
  pub readonly curve: Curve,
  pub readonly plan: Plan,
  before: Plan,
  first: Point,
  last: Point,
  offset: Int,
  is_whole: Bool,
}
  // A drag changes nothing but the open hours of the curve that's held.
  claim curve.has_same_setup(@plan, @before) and curve.keeps_locked_levels(@plan, @before)
  claim every other: Curve {
    every hour: Hour {
      other == @curve or other.level(@plan, hour) == other.level(@before, hour)
    }
  }

pub fn Stroke.new(
  plan: Plan,
  curve: Curve,
  at: Point,
  offset: Int = 0,
  is_whole: Bool = false,
) -> Stroke {
  claim result.before == plan and result.curve == curve

  Stroke { curve, plan, before: plan, first: at, last: at, offset, is_whole }
}

// Whether every open hour has moved by one amount, as far as the curve's limits.
spec fn keeps_shape(curve: Curve, plan: Plan, before: Plan) -> Bool {
  any by_mw: Int {
    every hour in before.first_open_hour()..hour_count {
      curve.level(plan, hour) == (curve.level(before, hour) + by_mw).clamp(0, curve.limit)
    }
  }
}

// Whether an open hour's water is at a point, to the nearest step, or as high as the store allows.
spec fn has_water_at(plan: Plan, point: Point) -> Bool {
  gap = point.mw.clamp(0, Curve.release.limit) - plan.reservoir.releases[point.hour]
  plan.is_locked(point.hour) or gap.abs() <= step_mw / 2 or (gap > 0 and plan.reservoir.left() == 0)
}

pub fn Stroke.move_to(edit self, point: Point) {
  claim @before == old @before and @curve == old @curve
  claim if @is_whole { keeps_shape(@curve, @plan, @before) }
  claim if @curve == :release and not @is_whole and point.hour != old @last.hour {
    has_water_at(@plan, point)
  }

  if @is_whole {
    @lift(snapped(point.mw - @first.mw))
  } else {
    if @sweeps_water_to(point) { @drop_offset() }
    @draw_to(point)
  }

  @last = point
}

// The water chart is so low that a press far from its curve, in megawatts, still picks it up. So
// once water is swept into another hour, it's drawn under the pointer, and not at that distance.
fn Stroke.sweeps_water_to(self, point: Point) -> Bool {
  @curve == :release and point.hour != @last.hour
}

// Brings the curve to where the pointer last was, and keeps it under the pointer from then on.
fn Stroke.drop_offset(edit self) {
  @offset = 0
  @curve.set(edit @plan, @last.hour, snapped(@last.mw))
}

// This starts from the first plan each time, so a curve that hits a limit gets its shape back.
fn Stroke.lift(edit self, by_mw: Int) {
  claim keeps_shape(@curve, @plan, @before)

  @plan = @before
  from = @before.first_open_hour()
  if @curve == :release {
    @plan.reservoir = @before.reservoir.lifted(by_mw, from: from)
    return
  }

  for hour in from..hour_count {
    invariant every done in from..hour {
      @curve.level(@plan, done) == (@curve.level(@before, done) + by_mw).clamp(0, @curve.limit)
    }

    @curve.set(edit @plan, hour, @curve.level(@before, hour) + by_mw)
  }
}

// A quick pointer skips hours, so those are filled in along a straight line.
fn Stroke.draw_to(edit self, point: Point) {
  distance = (point.hour - @last.hour).abs()
  direction = if point.hour < @last.hour { -1 } else { 1 }
  for step in 1..distance {
    mw = @last.mw + (point.mw - @last.mw) * step / distance
    @curve.set(edit @plan, @last.hour + step * direction, snapped(mw + @offset))
  }

  @curve.set(edit @plan, point.hour, snapped(point.mw + @offset))
}

fn snapped(mw: Int) -> Int { (mw + step_mw / 2).floor_div(step_mw) * step_mw }
