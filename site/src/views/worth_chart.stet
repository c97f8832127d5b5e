// Two bars for each hour: what its water spares now, and what one more lot would spare.
import ../advice
import ../desk
import ../moment
import ../rules/clock { hour_count, period_minutes }
import ../rules/worth { Worth }
import ../words
import ./axes { LockedHours }

pub view WorthChart() {
  live amounts = (advice.released + advice.next_lots).map(worth => worth.spared)
  live highest = max(1, @amounts.max() else 0)
  live lowest = min(0, @amounts.min() else 0)

  <div class="lane">
    <header>
      <h2>"Who it spares"</h2>
      <ul class="legend">
        <li class="release">"Water released"</li>
        <li class="next">"With more water"</li>
        <li class="worsens">"Worsens shortfall"</li>
      </ul>
    </header>
    <div class="plot worths">
      <LockedHours/>
      for hour in 0..hour_count {
        lot = advice.next_lots[hour]
        <button
          class="plain"
          id="worth-{hour}"
          class.best={advice.best_next?.hour == hour}
          aria-label="Release more at {words.hour(hour)}"
          aria-disabled={lot.mwh == 0}
          tabindex="-1"
          data-tip={describe(advice.released[hour], lot)}
          on.click={advice.release(lot)}
        >
          if not desk.plan.is_locked(hour) {
            <Bar
              kind="release"
              spared={advice.released[hour].spared}
              lowest={@lowest}
              highest={@highest}
            />
            <Bar kind="next" spared={lot.spared} lowest={@lowest} highest={@highest}/>
          }
          if lot.worsens_to is not none { <b class="worsens">"!"</b> }
        </button>
      }
    </div>
    // Only a mouse can get a bar's tooltip, so the hour that's picked has its figures written out.
    <p class="reading">{describe(advice.released[moment.hour], advice.next_lots[moment.hour])}</p>
  </div>
}

view Bar(kind: Literal, spared: Int, lowest: Int, highest: Int) {
  range = F64(highest - lowest)

  <span
    class={kind}
    class.harmful={spared < 0}
    style.bottom="{F64((min(spared, 0) - lowest) * 100) / range}%"
    style.height="{F64(spared.abs() * 100) / range}%"
  ></span>
}

fn describe(released: Worth, lot: Worth) -> Text {
  var text = "{words.hour(lot.hour)}."
  if desk.plan.is_locked(lot.hour) { return "{text} This hour is locked." }
  if released.mwh > 0 {
    text.add(" Its {released.mwh} MWh {words.effect(released.spared)}.")
  }

  if lot.mwh == 0 { return "{text} No more can be released." }
  text.add(" Adding {lot.mwh} MWh {words.effect(lot.spared)}.")
  toll = lot.worsens_to else return text
  time = words.duration(toll.short_periods * period_minutes)
  "{text} The shortfall would worsen to {time}, with {toll.at_risk.with_commas()} person-hours at risk."
}
