// Locking the hours that have passed. The day is still scheduled from midnight, but a locked hour
// keeps all that it was scheduled from, so it comes out as it did.
import ./clock { Hour, period_count }
import ./plan { Lock, Plan }
import ./timetable { Timetable }
import ./town { block_count }

// Locks every earlier hour, and takes the timetable to be what the town was told. A lock can't be
// moved back, so an hour that's already locked leaves the plan as it is.
pub fn before(plan: Plan, hour: Hour) -> Plan {
  if plan.is_locked(hour) { return plan }

  var told = [[false; period_count]; block_count]
  for number, period in Timetable(plan).periods {
    for block in 0..block_count { told[block][number] = period.is_off[block] }
  }

  kept = List.filled_by(hour, earlier => plan.policy_at(earlier))
  Plan { ..plan, lock: Lock { kept, told } }
}
