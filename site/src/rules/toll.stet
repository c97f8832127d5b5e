// What a timetable costs the people who live with it.
import ./period { Period }
import ./timetable { Timetable }
import ./town { Block }

pub fn people_off(period: Period) -> Int { period.blocks_off().sum(block => block.people) }

// Nobody can say who loses power in a period that falls short. If a tenth of the load isn't
// covered, this counts a tenth of the people who are still connected.
pub fn people_at_risk(period: Period) -> Int {
  if not period.is_short() { return 0 }
  connected = Block.all.sum(block => block.people) - people_off(period)
  (connected * period.short_kw).ceil_div(period.draws_kw.sum())
}

// `dark` and `at_risk` are in person-hours.
pub data Toll { dark: Int, at_risk: Int, short_periods: Int }

pub fn Toll.new(timetable: Timetable) -> Toll {
  claim result.short_periods == timetable.periods.count(period => period.short_kw > 0)

  Toll {
    dark: timetable.periods.sum(people_off).ceil_div(2),
    at_risk: timetable.periods.sum(people_at_risk).ceil_div(2),
    short_periods: timetable.periods.count(period => period.is_short()),
  }
}

// Those at risk are counted too, or a period that falls short would look like a saving.
pub fn Toll.person_hours(self) -> Int { @dark + @at_risk }
