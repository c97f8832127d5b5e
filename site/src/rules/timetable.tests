import ./samples { Sketch, flat_plan }
import ./town { Block }

fn blocks_off(timetable: Timetable, number: Int) -> List<Block> {
  timetable.periods[number].blocks_off()
}

test "a gap of 40 MW is passed round the town an hour at a time" {
  timetable = Timetable(flat_plan(460))
  expect blocks_off(timetable, 0) == [:hillcrest, :northgate]
  expect blocks_off(timetable, 1) == [:hillcrest, :northgate]
  expect blocks_off(timetable, 2) == [:orchard, :waterworks]
  expect timetable.periods.all(period => not period.is_short())
}

// Hillcrest and Northgate draw 65 MW. Orchard has the same minutes, and is smaller than either.
test "when minutes are tied, the cutting stops at the first block that's enough" {
  expect blocks_off(Timetable(flat_plan(each(440, 435))), 0) == [:hillcrest, :northgate]
  expect blocks_off(Timetable(flat_plan(434)), 0) == [:hillcrest, :northgate, :orchard]
}

test "the surge of the blocks that come back costs another block its power" {
  var plan = flat_plan(460)
  plan.terms.surge = 20

  // Hillcrest and Northgate come back with 13 MW extra, so 50 MW is no longer enough to cut.
  expect blocks_off(Timetable(plan), 2) == [:orchard, :waterworks, :college]
}

test "a surge can cause an outage after the gap has closed" {
  var plan = flat_plan(500)
  plan.supply[0] = 490
  plan.terms.surge = 10
  timetable = Timetable(plan)
  expect blocks_off(timetable, 2) == [:northgate]
}

test "a protected block is passed over, and so is one that had its turn yesterday" {
  var plan = flat_plan(460)
  plan.is_protected[Int(Block.hillcrest)] = true
  plan.opening[Int(Block.orchard)].minutes_off = 30
  expect blocks_off(Timetable(plan), 0) == [:northgate, :waterworks]
}

test "released water closes the gap for its own hour" {
  var plan = flat_plan(460, stored: 40)
  plan.reservoir.set_release(1, 40)
  timetable = Timetable(plan)
  expect [1, 2, 3, 4].map(number => blocks_off(timetable, number).size) == [2, 0, 0, 2]
}

test "with no supply, the protected load is short, and so is everyone's rest" {
  var plan = flat_plan(0)
  plan.is_protected[Int(Block.hospital)] = true
  expect Timetable(plan).periods[..4].map(period => period.short_kw)
    == [35_000, 35_000, 500_000, 35_000]
}

// A slow scheduler that keeps no standings. It reads all that it needs from the rows so far, and
// picks one block at a time.
fn plain_rows(plan: Plan) -> List<List<Bool>> {
  var rows = List.filled(block_count, List<Bool>())
  for number in 0..period_count {
    var off = List<Int>()
    while plain_load(plan, rows, off, number / 2) > plain_supply(plan, number / 2) {
      off.push(plain_next(plan, rows, off) else break)
    }

    for block in 0..block_count { rows[block].push(off.has(block)) }
  }

  rows
}

fn plain_supply(plan: Plan, hour: Int) -> Int {
  1000 * plan.supply[hour] + 1000 * plan.reservoir.releases[hour]
}

fn plain_load(plan: Plan, rows: [List<Bool>], off: [Int], hour: Int) -> Int {
  Block.all.filter(block => not off.has(Int(block))).sum(block => {
    percent = if rows[Int(block)].last() == true { 100 + plan.terms.surge } else { 100 }
    (plan.demand[hour] * block.share * percent).ceil_div(10)
  })
}

fn plain_next(plan: Plan, rows: [List<Bool>], off: [Int]) -> Int? {
  var eligible = List<(Bool, Int, Int)>()
  for block, row in rows {
    if plan.is_protected[block] or off.has(block) { continue }
    was_off = row.last() == true
    turn = row[max(0, row.size - plan.terms.turn / 30)..]
    rest = row[max(0, row.size - plan.terms.rest / 30)..]
    if was_off and turn.count(it => it) * 30 == plan.terms.turn { continue }
    if not was_off and rest.has(true) { continue }
    eligible.push((not was_off, plan.opening[block].minutes_off + 30 * row.count(it => it), block))
  }

  eligible.min().map(first => first.2)
}

test "the timetable matches a slow and plain scheduler" (sketch: Sketch) {
  plan = sketch.plan()
  timetable = Timetable(plan)
  for block, row in plain_rows(plan) {
    expect timetable.periods.map(period => period.is_off[block]) == row
  }
}
