// Carrying a plan over midnight, so that the turns stay fair from one day to the next.
import ./clock { period_count }
import ./plan { Plan }
import ./promises
import ./reservoir { Reservoir }
import ./streaks
import ./timetable { Timetable }
import ./town { block_count }

// The store has only the water that wasn't released, and none of that is released yet.
pub fn after(today: Plan) -> Plan {
  claim result.day == today.day + 1
  claim result.opening == Timetable(today).closing
  claim result.reservoir.stored == today.reservoir.stored - today.reservoir.releases.sum()
  claim result.reservoir.releases.sum() == 0
  claim result.lock is none

  // Everything else stays as it was: the curves, the latest terms and who's protected.
  claim result == Plan {
    ..today,
    day: result.day,
    opening: result.opening,
    reservoir: result.reservoir,
    lock: none,
  }

  closing = Timetable(today).closing
  var tomorrow = Plan {
    ..today,
    day: today.day + 1,
    reservoir: Reservoir(today.reservoir.left()),
    lock: none,
  }

  for block in 0..block_count { tomorrow.opening[block] = closing[block] }
  tomorrow
}

// Two days' rows, laid end to end, keep the terms just as one day's do, if the second has the terms
// that the first ended with. It may have any curves, water and protection.
pub proof fn keeps_terms_over_midnight(today: Plan, tomorrow: Plan) {
  require Timetable(today) returns _, Timetable(tomorrow) returns _
  require tomorrow.opening == Timetable(today).closing
  require every number in 0..period_count { promises.terms_in(tomorrow, number) == today.terms }

  spec periods = Timetable(today).periods + Timetable(tomorrow).periods
  claim promises.ends_turns_on_time(today, periods)
  claim promises.gives_whole_rests(today, periods)

  streaks.counts_carry_over(today, Timetable(today).periods, tomorrow, Timetable(tomorrow).periods)
  streaks.rows_keep_terms(today, periods)
}
