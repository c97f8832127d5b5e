// Carrying a plan over midnight, so that the turns stay fair from one day to the next.
import ./plan { Plan }
import ./reservoir { Reservoir }
import ./timetable { Timetable }
import ./town { block_count }

// The curves and the terms stay as they were. The store has only the water that wasn't released.
pub fn after(today: Plan, timetable: Timetable) -> Plan {
  claim result.opening == timetable.closing
  claim result.reservoir.stored == today.reservoir.stored - today.reservoir.releases.sum()
  claim result.is_protected == today.is_protected

  var tomorrow = Plan { ..today, day: today.day + 1, reservoir: Reservoir(today.reservoir.left()) }
  for block in 0..block_count { tomorrow.opening[block] = timetable.closing[block] }
  tomorrow
}
