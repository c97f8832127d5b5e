// What a timetable costs the people who live with it.
import ./period { Period }
import ./timetable { Timetable }
import ./town { Block }

pub fn people_off(period: Period) -> Int {
  claim result == Block.all.sum(block => if period.is_off[Int(block)] { block.people } else { 0 })

  period.blocks_off().sum(block => block.people)
}

// Nobody can say who loses power in a period that falls short. If a tenth of the load isn't
// covered, this counts a tenth of the people who are still connected.
pub fn people_at_risk(period: Period) -> Int {
  spec load = period.draws_kw.sum()
  spec unserved = (480_000 - people_off(period)) * period.short_kw
  claim if period.short_kw <= 0 { result == 0 }
  claim if period.short_kw > 0 and load > 0 { 0 <= result * load - unserved < load }

  if not period.is_short() { return 0 }
  connected = Block.all.sum(block => block.people) - people_off(period)
  (connected * period.short_kw).ceil_div(period.draws_kw.sum())
}

// `dark` and `at_risk` are in person-hours.
pub data Toll { dark: Int, at_risk: Int, short_periods: Int }

pub fn Toll.new(timetable: Timetable) -> Toll {
  claim result.short_periods == timetable.periods.count(period => period.short_kw > 0)

  // Each period is half an hour, and an odd half is rounded up.
  claim 0 <= 2 * result.dark - timetable.periods.sum(people_off) <= 1
  claim 0 <= 2 * result.at_risk - timetable.periods.sum(people_at_risk) <= 1

  Toll {
    dark: timetable.periods.sum(people_off).ceil_div(2),
    at_risk: timetable.periods.sum(people_at_risk).ceil_div(2),
    short_periods: timetable.periods.count(period => period.is_short()),
  }
}

// Those at risk are counted too, or a period that falls short would look like a saving.
pub fn Toll.person_hours(self) -> Int { @dark + @at_risk }
