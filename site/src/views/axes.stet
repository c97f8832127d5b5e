// The scales that the charts and the timetable share.
import ../rules/clock { period_count }
import ../words

// How much of a lane's width these periods take, as a percentage.
pub fn share_of_day(periods: Int) -> F64 { F64(periods * 100) / F64(period_count) }

pub view HourScale() {
  <div class="lane" aria-hidden="true">
    <div></div>
    <div class="hours">
      for hour in 0..=24 by 3 {
        <span style.left="{share_of_day(hour * 2)}%">{words.hour(hour)}</span>
      }
    </div>
  </div>
}

// A line and a label at each `step` megawatts.
pub view PowerScale(top: Int, step: Int) {
  for index in 0..=top / step {
    <div class="level" aria-hidden="true" style.bottom="{F64(index * step * 100) / F64(top)}%">
      <span>"{index * step}"</span>
    </div>
  }
}
