import ./samples { LockedSketch, flat_plan }

test "the nearer curve is the one that's picked up" {
  plan = flat_plan(460)
  expect nearest(plan, [:demand, :supply], Point { hour: 3, mw: 490 }) == some((Curve.demand, 10))
  expect nearest(plan, [:demand, :supply], Point { hour: 3, mw: 470 }) == some((Curve.supply, -10))
}

test "a curve keeps its distance from the pointer, and lands on a multiple of five" {
  var stroke = Stroke(flat_plan(460), :demand, Point { hour: 3, mw: 490 }, offset: 10)
  stroke.move_to(Point { hour: 3, mw: 593 })
  expect stroke.plan.demand[2..5] == [500, 605, 500]
}

test "a quick sweep in either direction fills in the hours that it skips" {
  var stroke = Stroke(flat_plan(460), :supply, Point { hour: 6, mw: 460 })
  stroke.move_to(Point { hour: 9, mw: 400 })
  expect stroke.plan.supply[5..11] == [460, 460, 440, 420, 400, 460]
  stroke.move_to(Point { hour: 5, mw: 200 })
  expect stroke.plan.supply[4..11] == [460, 200, 250, 300, 350, 400, 460]
}

test "a sweep of water stops where the store runs out" {
  var stroke = Stroke(flat_plan(460, stored: 130), :release, Point { hour: 0, mw: 50 })
  stroke.move_to(Point { hour: 0, mw: 50 })
  stroke.move_to(Point { hour: 4, mw: 50 })
  expect stroke.plan.reservoir.releases[..5] == [50, 50, 30, 0, 0]
}

// A store of 1,000 MWh has room for 40 MW all day.
type LowLevel = Int where 0 <= it <= 40

test "once a sweep of water leaves its first hour, each hour is where the pointer last was" (
  first: Hour,
  pressed: LowLevel,
  offset: i8,
  moves: List<(Hour, LowLevel)>,
) {
  var stroke = Stroke(
    flat_plan(460, stored: 1000),
    :release,
    Point { hour: first, mw: pressed },
    offset: offset,
  )
  var (last_hour, last_mw) = (first, pressed)
  var has_left = false
  for (hour, mw) in moves {
    stroke.move_to(Point { hour, mw })
    levels = stroke.plan.reservoir.releases
    has_left = has_left or hour != first
    expect (levels[hour] - if has_left { mw } else { (mw + offset).clamp(0, 120) }).abs() <= 2
    if hour != last_hour { expect (levels[last_hour] - last_mw).abs() <= 2 }
    (last_hour, last_mw) = (hour, mw)
  }
}

test "whatever the store and the lock, a sweep of water is the same however near it began" (
  locked: LockedSketch,
  hours: (Hour, Hour),
  levels: (i8, i8),
  offset: i8,
) {
  if hours.0 == hours.1 { return }
  (from, to) = (Point { hour: hours.0, mw: levels.0 }, Point { hour: hours.1, mw: levels.1 })
  var picked_up = Stroke(locked.plan(), :release, from, offset: offset)
  picked_up.move_to(to)
  var drawn = Stroke(locked.plan(), :release, from)
  for point in [from, to] { drawn.move_to(point) }
  expect picked_up.plan == drawn.plan
}

test "a sweep of the upper chart keeps its distance from the pointer in every hour" {
  var stroke = Stroke(flat_plan(460), :demand, Point { hour: 3, mw: 490 }, offset: 10)
  stroke.move_to(Point { hour: 5, mw: 590 })
  expect stroke.plan.demand[3..6] == [500, 550, 600]
}

test "a whole curve that's pushed into the ceiling gets its shape back" {
  var plan = flat_plan(460)
  plan.demand[12] = 700
  var stroke = Stroke(plan, :demand, Point { hour: 3, mw: 500 }, is_whole: true)
  stroke.move_to(Point { hour: 8, mw: 750 })
  expect stroke.plan.demand[11..13] == [750, 800]
  stroke.move_to(Point { hour: 8, mw: 480 })
  expect stroke.plan.demand[11..13] == [480, 680]
}

test "wherever a whole curve is held, its open hours go as far as it's pulled or the store allows" (
  locked: LockedSketch,
  held: Hour,
  pull: i8,
) {
  (plan, curve) = (each(locked.sketch.plan(), locked.plan()), each(Curve.all))
  (from, wanted) = (plan.first_open_hour(), Int(pull) / 5 * 5)
  var stroke = Stroke(plan, curve, Point { hour: held, mw: 0 }, is_whole: true)
  stroke.move_to(Point { hour: held, mw: wanted })

  before = curve.levels(plan)
  var expected = List<Int>()
  for by_mw in min(wanted, 0)..=wanted {
    levels = before[..from] + before[from..].map(level => (level + by_mw).clamp(0, curve.limit))
    if curve != :release or levels.sum() <= plan.reservoir.stored { expected = levels }
  }

  expect curve.levels(stroke.plan) == expected
}
