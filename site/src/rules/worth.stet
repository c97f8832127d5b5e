// Which hour of stored water spares the most people. Water changes who's in the queue and who
// surges for the rest of the day, so each hour is judged by scheduling the whole day again.
import ./clock { Hour, hour_count }
import ./plan { Plan }
import ./reservoir { turbine_mw }
import ./timetable { Timetable }
import ./toll { Toll }

// This is about what one block draws at the peak.
pub const lot_mwh = 40

// Water that's released in one hour, and the person-hours that it spares. That can be negative,
// since a block that comes back early may surge at a worse time. If adding the water would worsen
// the shortfall, `worsens_to` is the day's toll as it would then be.
pub data Worth { hour: Hour, mwh: Int, spared: Int, worsens_to: Toll? = none }

fn person_hours(plan: Plan) -> Int {
  spec toll = Toll(Timetable(plan))
  claim result == toll.dark + toll.at_risk

  Toll(Timetable(plan)).person_hours()
}

// What the water that's already in each hour spares, compared with not releasing it. A locked
// hour's can't be taken back, so it counts for nothing.
pub fn of_released(plan: Plan) -> List<Worth> {
  claim result.size == hour_count
  claim every hour, worth in result {
    worth.hour == hour
      and worth.mwh == plan.reservoir.releases[hour]
      and worth.spared == person_hours(plan.with_release(hour, 0)) - person_hours(plan)
      and worth.worsens_to is none
  }

  now = person_hours(plan)
  List.filled_by(hour_count, hour => {
    mwh = plan.reservoir.releases[hour]
    spared = if mwh == 0 or plan.is_locked(hour) {
      0
    } else {
      person_hours((copy plan).with_release(hour, 0)) - now
    }

    Worth { hour, mwh, spared }
  })
}

// What one more lot would spare in each hour. The lot is smaller where the turbines or the store
// can't give all of it, and a locked hour gets none.
pub fn of_next_lot(plan: Plan) -> List<Worth> {
  claim result.size == hour_count
  claim every hour, worth in result {
    released = plan.reservoir.releases[hour]
    room = if plan.is_locked(hour) { 0 } else { turbine_mw - released }
    worth.hour == hour
      and worth.mwh == min(lot_mwh, min(room, plan.reservoir.left()))
      and worth.spared
        == person_hours(plan) - person_hours(plan.with_release(hour, released + worth.mwh))
  }

  // An hour is marked exactly when its water would raise either figure of the shortfall.
  claim every hour, worth in result {
    before = Toll(Timetable(plan))
    after = Toll(Timetable(plan.with_release(hour, plan.reservoir.releases[hour] + worth.mwh)))
    if after.short_periods > before.short_periods or after.at_risk > before.at_risk {
      worth.worsens_to == after
    } else {
      worth.worsens_to is none
    }
  }

  now = Toll(Timetable(plan))
  List.filled_by(hour_count, hour => {
    released = plan.reservoir.releases[hour]
    wetter = (copy plan).with_release(hour, released + lot_mwh)
    mwh = wetter.reservoir.releases[hour] - released
    toll = if mwh == 0 { now } else { Toll(Timetable(wetter)) }
    is_worse = toll.short_periods > now.short_periods or toll.at_risk > now.at_risk
    Worth {
      hour,
      mwh,
      spared: now.person_hours() - toll.person_hours(),
      worsens_to: if is_worse { toll } else { none },
    }
  })
}

// Returns the hour that spares the most without worsening the shortfall, or none if no such hour
// spares anyone. A tie goes to the first.
pub fn best(worths: [Worth]) -> Worth? {
  claim (result is none) == worths.all(worth => worth.spared <= 0 or worth.worsens_to is not none)
  claim if result is some(found) {
    found.spared > 0
      and found.worsens_to is none
      and worths.all(worth => worth.spared <= found.spared or worth.worsens_to is not none)
      and any at in 0..worths.size {
        worths[at] == found
          and worths[..at].all(worth => worth.spared < found.spared or worth.worsens_to is not none)
      }
  }

  worths
    .filter(worth => worth.spared > 0 and worth.worsens_to is none)
    .max_by(worth => worth.spared)
}

// Whatever the best hour spares, neither figure under "Still short" goes up for it.
pub proof fn advice_never_worsens_shortfall(plan: Plan) {
  claim if best(of_next_lot(plan)) is some(lot) {
    wetter = plan.with_release(lot.hour, plan.reservoir.releases[lot.hour] + lot.mwh)
    (before, after) = (Toll(Timetable(plan)), Toll(Timetable(wetter)))
    after.short_periods <= before.short_periods and after.at_risk <= before.at_risk
  }
}

// Neither line of the advice names an hour that has passed.
pub proof fn advice_is_for_open_hours(plan: Plan) {
  claim if best(of_next_lot(plan)) is some(lot) { lot.hour >= plan.first_open_hour() }
  claim if best(of_released(plan)) is some(lot) { lot.hour >= plan.first_open_hour() }
}
