import ./samples { LockedSketch, Sketch, flat_plan }

test "the nearer curve is the one that's picked up" {
  plan = flat_plan(460)
  expect nearest(plan, [:demand, :supply], Point { hour: 3, mw: 490 }) == some((Curve.demand, 10))
  expect nearest(plan, [:demand, :supply], Point { hour: 3, mw: 470 }) == some((Curve.supply, -10))
}

test "a curve keeps its distance from the pointer, and lands on a multiple of five" {
  var stroke = Stroke(flat_plan(460), :demand, Point { hour: 3, mw: 490 }, offset: 10)
  stroke.move_to(Point { hour: 3, mw: 593 })
  expect stroke.plan.demand[2..5] == [500, 605, 500]
}

test "a quick sweep in either direction fills in the hours that it skips" {
  var stroke = Stroke(flat_plan(460), :supply, Point { hour: 6, mw: 460 })
  stroke.move_to(Point { hour: 9, mw: 400 })
  expect stroke.plan.supply[5..11] == [460, 460, 440, 420, 400, 460]
  stroke.move_to(Point { hour: 5, mw: 200 })
  expect stroke.plan.supply[4..11] == [460, 200, 250, 300, 350, 400, 460]
}

test "a sweep of water stops where the store runs out" {
  var stroke = Stroke(flat_plan(460, stored: 130), :release, Point { hour: 0, mw: 50 })
  stroke.move_to(Point { hour: 0, mw: 50 })
  stroke.move_to(Point { hour: 4, mw: 50 })
  expect stroke.plan.reservoir.releases[..5] == [50, 50, 30, 0, 0]
}

test "a whole curve that's pushed into the ceiling gets its shape back" {
  var plan = flat_plan(460)
  plan.demand[12] = 700
  var stroke = Stroke(plan, :demand, Point { hour: 3, mw: 500 }, is_whole: true)
  stroke.move_to(Point { hour: 8, mw: 750 })
  expect stroke.plan.demand[11..13] == [750, 800]
  stroke.move_to(Point { hour: 8, mw: 480 })
  expect stroke.plan.demand[11..13] == [480, 680]
}

test "a whole curve goes as far as it's pulled, or as the store allows" (sketch: Sketch, pull: i8) {
  (plan, curve) = (sketch.plan(), each(Curve.all))
  wanted = Int(pull) / 5 * 5
  var stroke = Stroke(plan, curve, Point { hour: 3, mw: 0 }, is_whole: true)
  stroke.move_to(Point { hour: 3, mw: wanted })

  var expected = List<Int>()
  for by_mw in min(wanted, 0)..=wanted {
    levels = curve.levels(plan).map(level => (level + by_mw).clamp(0, curve.limit))
    if curve != :release or levels.sum() <= plan.reservoir.stored { expected = levels }
  }

  expect curve.levels(stroke.plan) == expected
}

test "a whole curve moves its open hours alone, wherever it's held" (
  locked: LockedSketch,
  held: Hour,
  pull: i8,
) {
  (plan, curve) = (locked.plan(), each(Curve.all))
  (from, wanted) = (plan.first_open_hour(), Int(pull) / 5 * 5)
  var stroke = Stroke(plan, curve, Point { hour: held, mw: 0 }, is_whole: true)
  stroke.move_to(Point { hour: held, mw: wanted })

  before = curve.levels(plan)
  var expected = List<Int>()
  for by_mw in min(wanted, 0)..=wanted {
    levels = before[..from] + before[from..].map(level => (level + by_mw).clamp(0, curve.limit))
    if curve != :release or levels.sum() <= plan.reservoir.stored { expected = levels }
  }

  expect curve.levels(stroke.plan) == expected
}
