// The scales that the charts and the timetable share.
import ../words

pub view HourScale() {
  <div class="lane" aria-hidden="true">
    <div></div>
    <div class="hours">
      for hour in 0..=24 by 3 {
        <span style.left="{F64(hour) / 0.24}%">{words.hour(hour)}</span>
      }
    </div>
  </div>
}

// A line and a label at each `step` megawatts.
pub view PowerScale(top: Int, step: Int) {
  for index in 0..=top / step {
    <div class="level" aria-hidden="true" style.bottom="{F64(index * step * 100) / F64(top)}%">
      <span>"{index * step}"</span>
    </div>
  }
}
