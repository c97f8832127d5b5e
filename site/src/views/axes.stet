// The scales that the charts and the timetable share.
import icons { Icon }
import page
import ../desk
import ../moment
import ../rules/clock { PeriodNumber, first_period_of, period_count }
import ../words

// How much of a lane's width these periods take, as a percentage.
pub fn share_of_day(periods: Int) -> F64 { F64(periods * 100) / F64(period_count) }

// The period under the pointer, for an element that spans the day.
pub fn period_at(event: PointerEvent) -> PeriodNumber {
  (event.x / event.width * F64(period_count)).floor().to_int_clamped(0, period_count - 1)
}

// A stripe down a lane, at the period that the page is looking at.
pub view Cursor() {
  <div
    class="cursor"
    style.left="{share_of_day(moment.number)}%"
    style.width="{share_of_day(1)}%"
  ></div>
}

// Hatching over a lane's locked hours, with a padlock where they end.
pub view LockedHours() {
  live periods = first_period_of(desk.plan.first_open_hour())

  if @periods > 0 {
    <div class="locked-hours" style.width="{share_of_day(@periods)}%">
      <Icon name={icons.lock}/>
    </div>
  }
}

pub view HourScale() {
  <div class="lane" aria-hidden="true">
    <div></div>
    <div class="hours">
      for hour in 0..=24 by 3 {
        <span style.left="{share_of_day(hour * 2)}%">{words.hour(hour)}</span>
      }
    </div>
  </div>
}

// Whether a plot's pointer is on a scale instead: the numbers at its right, or the hours between
// the plots. A browser sends a touch there to any dot that's near.
pub fn is_on_scale(event: PointerEvent) -> Bool {
  if event.x > event.width { return true }
  event.touch
    and page.rect(".hours span") is some(hours)
    and hours.y <= event.client_y <= hours.y + hours.height
}

// A line and a label at each `step` megawatts. A label takes clicks, or a browser would give a tap
// on it to the nearest button.
pub view PowerScale(top: Int, step: Int) {
  for index in 0..=top / step {
    <div class="level" aria-hidden="true" style.bottom="{F64(index * step * 100) / F64(top)}%">
      <span role="presentation" on.click={}>"{index * step}"</span>
    </div>
  }
}
