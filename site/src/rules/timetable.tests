import ./plain
import ./samples { Sketch, flat_plan, slots_of }
import ./standing { Terms }
import ./town { Block }

fn blocks_off(timetable: Timetable, number: Int) -> List<Block> {
  timetable.periods[number].blocks_off()
}

test "a gap of 40 MW is passed round the town an hour at a time" {
  timetable = Timetable(flat_plan(460))
  expect blocks_off(timetable, 0) == [:hillcrest, :northgate]
  expect blocks_off(timetable, 1) == [:hillcrest, :northgate]
  expect blocks_off(timetable, 2) == [:orchard, :waterworks]
  expect timetable.periods.all(period => not period.is_short())
}

// Hillcrest and Northgate draw 65 MW. Orchard has the same minutes, and is smaller than either.
test "when minutes are tied, the cutting stops at the first block that's enough" {
  expect blocks_off(Timetable(flat_plan(each(440, 435))), 0) == [:hillcrest, :northgate]
  expect blocks_off(Timetable(flat_plan(434)), 0) == [:hillcrest, :northgate, :orchard]
}

test "the surge of the blocks that come back costs another block its power" {
  var plan = flat_plan(460)
  plan.terms.surge = 20

  // Hillcrest and Northgate come back with 13 MW extra, so 50 MW is no longer enough to cut.
  expect blocks_off(Timetable(plan), 2) == [:orchard, :waterworks, :college]
}

test "a surge can cause an outage after the gap has closed" {
  var plan = flat_plan(500)
  plan.supply[0] = 490
  plan.terms.surge = 10
  timetable = Timetable(plan)
  expect blocks_off(timetable, 2) == [:northgate]
}

test "a protected block is passed over, and so is one that had its turn yesterday" {
  var plan = flat_plan(460)
  plan.is_protected[Int(Block.hillcrest)] = true
  plan.opening[Int(Block.orchard)].minutes_off = 30
  expect blocks_off(Timetable(plan), 0) == [:northgate, :waterworks]
}

test "released water closes the gap for its own hour" {
  var plan = flat_plan(460, stored: 40)
  plan.reservoir.set_release(1, 40)
  timetable = Timetable(plan)
  expect [1, 2, 3, 4].map(number => blocks_off(timetable, number).size) == [2, 0, 0, 2]
}

test "with no supply, the protected load is short, and so is everyone's rest" {
  var plan = flat_plan(0)
  plan.is_protected[Int(Block.hospital)] = true
  expect Timetable(plan).periods[..4].map(period => period.short_kw)
    == [35_000, 35_000, 500_000, 35_000]
}

test "a day that opens partway through a turn or a rest sees it out" {
  var plan = flat_plan(480)
  plan.terms = Terms { turn: 90, rest: 60, surge: 0 }
  plan.opening[Int(Block.docks)] = Standing { minutes_off: 60, is_off: true, streak: 60 }
  plan.opening[Int(Block.hillcrest)] = Standing { streak: 30 }
  expect blocks_off(Timetable(plan), 0) == [:docks]
  expect blocks_off(Timetable(plan), 1) == [:hillcrest]

  plan.opening[Int(Block.docks)].streak = 90
  expect blocks_off(Timetable(plan), 0) == [:northgate]
}

test "the timetable matches a slow and plain scheduler" (sketch: Sketch) {
  plan = sketch.plan()
  expect slots_of(Timetable(plan)) == plain.first_day(plan)
}
