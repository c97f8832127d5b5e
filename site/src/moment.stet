// The time of day that the page is looking at.
import ./desk
import ./entry
import ./rules/clock { Hour, PeriodNumber, first_period_of, hour_of, period_count }

pub var number: PeriodNumber = first_period_of(19)
pub live hour = hour_of(@number)
pub live period = desk.timetable.periods[@number]

pub var is_playing = false

pub fn go_to(period: PeriodNumber) {
  entry.enter()
  pause()
  @number = period
}

pub fn go_to_hour(hour: Hour) {
  go_to(if hour == @hour { @number } else { first_period_of(hour) })
}

pub fn play() { @is_playing = true }

pub fn pause() { @is_playing = false }

task run_clock {
  run while @is_playing

  loop {
    await sleep(450ms)
    @number = (@number + 1) % period_count
  }
}
