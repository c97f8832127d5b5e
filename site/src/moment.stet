// The time of day that the page is looking at.
import ./desk
import ./rules/clock { Hour, PeriodNumber, first_period_of, hour_of }

pub var number: PeriodNumber = first_period_of(19)
pub live hour = hour_of(@number)
pub live period = desk.timetable.periods[@number]

pub fn go_to(period: PeriodNumber) { @number = period }

pub fn go_to_hour(hour: Hour) {
  if hour != @hour { go_to(first_period_of(hour)) }
}
