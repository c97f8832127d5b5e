// The curves have a value for each hour, and the timetable has two periods in each hour.

pub const hour_count = 24
pub const periods_per_hour = 2
pub const period_count = 48
pub const period_minutes = 30

pub type Hour = Int where 0 <= it < hour_count
pub type PeriodNumber = Int where 0 <= it < period_count

pub fn hour_of(period: PeriodNumber) -> Hour { period / periods_per_hour }

pub fn first_period_of(hour: Hour) -> PeriodNumber { hour * periods_per_hour }

// The boundary that's halfway through an hour, counted in periods from midnight.
pub fn middle_of(hour: Hour) -> PeriodNumber { first_period_of(hour) + periods_per_hour / 2 }

expect hour_of(37) == 18 and first_period_of(18) == 36 and middle_of(18) == 37
