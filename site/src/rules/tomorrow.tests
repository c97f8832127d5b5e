import ./plain { Scheduler }
import ./samples { Sketch, flat_plan, only_hillcrest_can_go_off, slots_of }
import ./standing { Terms }
import ./town { Block }

test "those who were off yesterday wait for the others" {
  var today = flat_plan(500)
  today.supply[3] = 460
  tomorrow = after(today)
  expect Timetable(today).periods[6].blocks_off() == [:hillcrest, :northgate]
  expect Timetable(tomorrow).periods[6].blocks_off() == [:orchard, :waterworks]
}

test "a turn and its surge carry over midnight" {
  var today = flat_plan(500)
  today.terms.surge = 10
  today.supply[23] = 480

  // Hillcrest's turn ends at midnight, and there's no room for its surge.
  expect Timetable(after(today)).periods[0].blocks_off() == [:northgate]
}

test "after a week of the same shortage, no block is more than one turn ahead of another" {
  var plan = flat_plan(410)
  for _ in 0..7 { plan = after(plan) }
  minutes = plan.opening.map(standing => standing.minutes_off).sorted()
  expect minutes[0] > 0 and minutes[block_count - 1] - minutes[0] <= plan.terms.turn
}

// The shortage starts at 23:00.
test "a turn that crosses midnight ends on time, and is followed by a whole rest" {
  var today = only_hillcrest_can_go_off(flat_plan(480))
  today.terms = Terms { turn: 90, rest: 60, surge: 0 }
  for hour in 3..23 { today.supply[hour] = 500 }
  periods = Timetable(today).periods[45..] + Timetable(after(today)).periods[..4]
  expect periods.map(period => period.is_off[Int(Block.hillcrest)])
    == [false, true, true, true, false, false, true]
}

test "three days match a plain scheduler that never stops at midnight" (sketch: Sketch) {
  var plan = sketch.plan(), scheduler = Scheduler(sketch.plan())
  expect slots_of(Timetable(plan)) == scheduler.add_day(plan)

  dry = Plan { ..plan, reservoir: Reservoir(0) }
  for _ in 0..2 {
    plan = after(plan)
    expect slots_of(Timetable(plan)) == scheduler.add_day(dry)
  }
}
