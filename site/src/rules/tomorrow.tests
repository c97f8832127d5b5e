import ./samples { flat_plan }

test "those who were off yesterday wait for the others" {
  var today = flat_plan(500)
  today.supply[3] = 460
  tomorrow = after(today, Timetable(today))
  expect Timetable(today).periods[6].blocks_off() == [:hillcrest, :northgate]
  expect Timetable(tomorrow).periods[6].blocks_off() == [:orchard, :waterworks]
}

test "a turn and its surge carry over midnight" {
  var today = flat_plan(500)
  today.terms.surge = 10
  today.supply[23] = 480

  // Hillcrest's turn ends at midnight, and there's no room for its surge.
  expect Timetable(after(today, Timetable(today))).periods[0].blocks_off() == [:northgate]
}

test "after a week of the same shortage, no block is more than one turn ahead of another" {
  var plan = flat_plan(410)
  for _ in 0..7 { plan = after(plan, Timetable(plan)) }
  minutes = plan.opening.map(standing => standing.minutes_off).sorted()
  expect minutes[0] > 0 and minutes[block_count - 1] - minutes[0] <= plan.terms.turn
}
