// The day in a few figures.
import ../desk
import ../rules/clock { period_minutes }
import ../words

pub view Totals() {
  <dl class="totals card">
    <div>
      <dt>"In the dark"</dt>
      <dd id="dark">{desk.toll.dark.with_commas()}</dd>
      <dd>"person-hours"</dd>
    </div>
    <div class.alarm={desk.toll.short_periods > 0}>
      <dt>"Still short"</dt>
      <dd id="short">{words.duration(desk.toll.short_periods * period_minutes)}</dd>
      <dd id="at-risk">
        if desk.toll.short_periods == 0 {
          "every period is covered"
        } else {
          "{desk.toll.at_risk.with_commas()} person-hours at risk"
        }
      </dd>
    </div>
  </dl>
}
