// The hours and the megawatts that label the charts and the timetable. A press on one changes
// nothing. That takes more than having no handler, since a browser gives a broad touch to the
// nearest control:
// - A label that's near a button is a `Shield`, which takes the touch itself.
// - A plot asks `is_on_scale` of each press, since its numbers are inside it, and its dots can be
//   given a touch on the hours. Those hours can't be a shield, or they'd take a touch from the
//   edges of the plots.
import page
import ../rules/clock { hour_count, periods_per_hour }
import ../words
import ./axes { share_of_day }

// The hours between the plots are all level with this one.
const first_plot_hour = "first-plot-hour"

pub fn is_on_scale(event: PointerEvent) -> Bool {
  if event.x > event.width { return true }
  event.touch
    and page.rect("#{first_plot_hour}") is some(label)
    and label.y <= event.client_y <= label.y + label.height
}

// A browser counts anything that hears clicks as a control.
view Shield(children: view(), ...span) {<span role="presentation" on.click={} ...>children()</span>}

// A line and a number at each `step_mw`, inside a plot.
pub view PowerScale(top_mw: Int, step_mw: Int) {
  for index in 0..=top_mw / step_mw {
    mw = index * step_mw
    <div class="level" aria-hidden="true" style.bottom="{F64(mw * 100) / F64(top_mw)}%">
      <Shield>"{mw}"</Shield>
    </div>
  }
}

pub view PlotHours() { <Hours first_id={first_plot_hour}/> }

pub view TimelineHours() { <Shield class="strip"><Hours/></Shield> }

view Hours(first_id: HtmlName? = none) {
  <div class="lane" aria-hidden="true">
    <div></div>
    <div class="hours">
      for hour in 0..=hour_count by 3 {
        <span
          id={if hour == 0 { first_id } else { none }}
          style.left="{share_of_day(hour * periods_per_hour)}%"
        >
          {words.hour(hour)}
        </span>
      }
    </div>
  </div>
}
