// Locking the hours that have passed. The day is still scheduled from midnight, but a locked hour
// keeps all that it was scheduled from, so it comes out as it did.
import ./clock { Hour, period_count }
import ./curve { keeps_locked_levels }
import ./period { follows_from_inputs }
import ./plan { Lock, Plan, Policy }
import ./promises { has_same_inputs, has_same_policy }
import ./timetable { Timetable }
import ./town { block_count }

// Locks every earlier hour, and takes the timetable to be what the town was told. A lock can't be
// moved back, so an hour that's already locked leaves the plan as it is.
pub fn before(plan: Plan, hour: Hour) -> Plan {
  claim result == Plan { ..plan, lock: result.lock }
  claim result.first_open_hour() == max(hour, plan.first_open_hour())
  claim if hour < plan.first_open_hour() { result == plan }

  // Each half hour keeps the terms and the protection that it had, through any earlier lock.
  claim every number in 0..period_count { has_same_policy(result, plan, number) }

  claim if hour >= plan.first_open_hour() {
    result.lock is some(lock) and every number, period in Timetable(plan).periods {
      every block in 0..block_count { lock.told[block][number] == period.is_off[block] }
    }
  }

  if plan.is_locked(hour) { return plan }

  var told = [[false; period_count]; block_count]
  for number, period in Timetable(plan).periods {
    for block in 0..block_count { told[block][number] = period.is_off[block] }
  }

  var kept = if plan.lock is some(earlier) { copy earlier.kept } else { List<Policy>() }
  kept.grow_by(hour - kept.size, plan.open_policy())
  Plan { ..plan, lock: Lock { kept, told } }
}

// Whatever else has changed, the locked half hours come out as they did: who's off, what each block
// draws with its surge, and the shortfall.
pub proof fn locked_hours_stay(plan: Plan, later: Plan) {
  require Timetable(plan) returns _, Timetable(later) returns _
  require later.opening == plan.opening and keeps_locked_levels(later, plan)
  claim every number in 0..2 * plan.first_open_hour() {
    Timetable(later).periods[number] == Timetable(plan).periods[number]
  }

  same_start(plan, later, 2 * plan.first_open_hour())
}

// Locking, for the first time or again, changes no half hour of the day.
pub proof fn locking_changes_nothing(plan: Plan, hour: Hour) {
  require Timetable(plan) returns _,
    before(plan, hour) returns _,
    Timetable(before(plan, hour)) returns _
  claim Timetable(before(plan, hour)).periods == Timetable(plan).periods

  same_start(plan, before(plan, hour), period_count)
}

// A block that's protected now has power from the lock on, even if it was in the middle of a turn.
pub proof fn protects_from_the_lock(plan: Plan) {
  require Timetable(plan) returns _
  claim every number in 2 * plan.first_open_hour()..period_count {
    every block in 0..block_count {
      if plan.is_protected[block] { not Timetable(plan).periods[number].is_off[block] }
    }
  }
}

// A period depends only on its own hour, and on the periods before it.
proof fn same_start(a: Plan, b: Plan, count: Int) {
  require Timetable(a) returns _, Timetable(b) returns _
  require 0 <= count <= period_count and a.opening == b.opening
  require every number in 0..count { has_same_inputs(a, b, number) }
  claim every number in 0..count { Timetable(a).periods[number] == Timetable(b).periods[number] }

  if count > 0 {
    same_start(a, b, count - 1)
    prove Timetable(a).periods[count - 1].before == Timetable(b).periods[count - 1].before
    follows_from_inputs(a, b, count - 1, Timetable(a).periods[count - 1].before)
  }
}
