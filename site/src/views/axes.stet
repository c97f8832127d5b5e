// The day as the charts and the timetable lay it out, and the marks that run down them all.
import icons { Icon }
import ../desk
import ../moment
import ../rules/clock { PeriodNumber, first_period_of, period_count }

// How much of a lane's width these periods take, as a percentage.
pub fn share_of_day(periods: Int) -> F64 { F64(periods * 100) / F64(period_count) }

// The period under the pointer, for an element that spans the day.
pub fn period_at(event: PointerEvent) -> PeriodNumber {
  (event.x / event.width * F64(period_count)).floor().to_int_clamped(0, period_count - 1)
}

// A stripe down a lane, at the period that the page is looking at.
pub view Cursor() {
  <div
    class="cursor"
    style.left="{share_of_day(moment.number)}%"
    style.width="{share_of_day(1)}%"
  ></div>
}

// Hatching over a lane's locked hours, with a padlock where they end.
pub view LockedHours() {
  live periods = first_period_of(desk.plan.first_open_hour())

  if desk.plan.has_locked_hours() {
    <div class="locked-hours" style.width="{share_of_day(@periods)}%">
      <Icon name={icons.lock}/>
    </div>
  }
}
