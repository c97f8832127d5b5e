// Which hour of stored water spares the most people. Water changes who's in the queue and who
// surges for the rest of the day, so each hour is judged by scheduling the whole day again.
import ./clock { Hour, hour_count }
import ./plan { Plan }
import ./reservoir { turbine_mw }
import ./timetable { Timetable }
import ./toll { Toll }

// This is about what one block draws at the peak.
pub const lot_mwh = 40

// Water that's released in one hour, and the person-hours that it spares. That can be negative,
// since a block that comes back early may surge at a worse time.
pub data Worth { hour: Hour, mwh: Int, spared: Int }

fn person_hours(plan: Plan) -> Int {
  spec toll = Toll(Timetable(plan))
  claim result == toll.dark + toll.at_risk

  Toll(Timetable(plan)).person_hours()
}

// What the water that's already in each hour spares, compared with not releasing it.
pub fn of_released(plan: Plan) -> List<Worth> {
  claim result.size == hour_count
  claim every hour, worth in result {
    worth.hour == hour
      and worth.mwh == plan.reservoir.releases[hour]
      and worth.spared == person_hours(plan.with_release(hour, 0)) - person_hours(plan)
  }

  now = person_hours(plan)
  List.filled_by(hour_count, hour => {
    mwh = plan.reservoir.releases[hour]
    spared = if mwh == 0 { 0 } else { person_hours(plan.with_release(hour, 0)) - now }
    Worth { hour, mwh, spared }
  })
}

// What one more lot would spare in each hour. The lot is smaller where the turbines or the store
// can't give all of it.
pub fn of_next_lot(plan: Plan) -> List<Worth> {
  claim result.size == hour_count
  claim every hour, worth in result {
    released = plan.reservoir.releases[hour]
    worth.hour == hour
      and worth.mwh == min(lot_mwh, min(turbine_mw - released, plan.reservoir.left()))
      and worth.spared
        == person_hours(plan) - person_hours(plan.with_release(hour, released + worth.mwh))
  }

  now = person_hours(plan)
  List.filled_by(hour_count, hour => {
    released = plan.reservoir.releases[hour]
    wetter = plan.with_release(hour, released + lot_mwh)
    mwh = wetter.reservoir.releases[hour] - released
    spared = if mwh == 0 { 0 } else { now - person_hours(wetter) }
    Worth { hour, mwh, spared }
  })
}

// Returns the hour that spares the most, or none if no hour spares anyone.
pub fn best(worths: [Worth]) -> Worth? {
  claim (result is none) == worths.all(worth => worth.spared <= 0)
  claim if result is some(found) {
    worths.has(found) and worths.all(worth => worth.spared <= found.spared)
  }

  found = try worths.max_by(worth => worth.spared)
  if found.spared > 0 { found } else { none }
}

// Whatever the best hour spares, neither figure under "Still short" goes up for it.
pub proof fn advice_never_worsens_shortfall(plan: Plan) {
  claim if best(of_next_lot(plan)) is some(lot) {
    wetter = plan.with_release(lot.hour, plan.reservoir.releases[lot.hour] + lot.mwh)
    (before, after) = (Toll(Timetable(plan)), Toll(Timetable(wetter)))
    after.short_periods <= before.short_periods and after.at_risk <= before.at_risk
  }
}
