// Two bars for each hour: what its water spares now, and what one more lot would spare.
import icons { Icon }
import ../advice
import ../desk
import ../entry
import ../moment
import ../rules/clock { first_period_of, hour_count, period_minutes }
import ../rules/worth { Worth }
import ../words
import ./axes { LockedHours }

pub view WorthChart() {
  live amounts = (advice.released + advice.next_lots).map(worth => worth.spared)
  live highest = max(1, @amounts.max() else 0)
  live lowest = min(0, @amounts.min() else 0)

  <div class="lane">
    <header>
      <h2>"Who it spares"</h2>
      <ul class="legend">
        <li class="release">"Water released"</li>
        <li class="next">"With more water"</li>
        <li class="worsens">"Worsens shortfall"</li>
      </ul>
    </header>
    <div class="plot worths">
      <LockedHours/>
      for hour in 0..hour_count {
        lot = advice.next_lots[hour]
        <button
          class="plain"
          id="worth-{hour}"
          class.best={advice.best_next?.hour == hour}
          aria-label="Release more at {words.hour(hour)}"
          aria-disabled={lot.mwh == 0}
          tabindex="-1"
          data-tip={describe(advice.released[hour], lot)}
          on.click={advice.release(lot)}
        >
          if not desk.plan.is_locked(hour) {
            <Bar
              kind="release"
              spared={advice.released[hour].spared}
              lowest={@lowest}
              highest={@highest}
            />
            <Bar kind="next" spared={lot.spared} lowest={@lowest} highest={@highest}/>
          }
          if lot.worsens_to is not none { <b class="worsens">"!"</b> }
        </button>
      }
    </div>
    // Only a mouse can get a bar's tooltip, so the hour that's picked has its figures written out.
    <p class="reading">{describe(advice.released[moment.hour], advice.next_lots[moment.hour])}</p>
  </div>
}

view Bar(kind: Literal, spared: Int, lowest: Int, highest: Int) {
  range = F64(highest - lowest)

  <span
    class={kind}
    class.harmful={spared < 0}
    style.bottom="{F64((min(spared, 0) - lowest) * 100) / range}%"
    style.height="{F64(spared.abs() * 100) / range}%"
  ></span>
}

fn effect(spared: Int) -> Text {
  if spared == 0 { return "spares nobody" }
  "{if spared > 0 { "spares" } else { "costs" }} {spared.abs().with_commas()} person-hours"
}

fn describe(released: Worth, lot: Worth) -> Text {
  var text = "{words.hour(lot.hour)}."
  if desk.plan.is_locked(lot.hour) { return "{text} This hour is locked." }
  if released.mwh > 0 {
    text.add(" Its {released.mwh} MWh {effect(released.spared)}.")
  }

  if lot.mwh == 0 { return "{text} No more can be released." }
  text.add(" Adding {lot.mwh} MWh {effect(lot.spared)}.")
  toll = lot.worsens_to else return text
  time = words.duration(toll.short_periods * period_minutes)
  "{text} The shortfall would worsen to {time}, with {toll.at_risk.with_commas()} person-hours at risk."
}

pub view Advice() {
  live first_open = desk.plan.first_open_hour()
  live locked_mwh = desk.plan.reservoir.released_before(@first_open)
  live open_mwh = desk.plan.reservoir.released() - @locked_mwh
  live is_rest_covered = desk.timetable.periods[first_period_of(@first_open)..].all(
    period => not period.is_off.has(true) and not period.is_short()
  )

  // Locked water isn't judged, and may well have done more.
  live judged = if @locked_mwh > 0 {
    "the water that's released in open hours"
  } else {
    "the water that's released"
  }

  live has_several_hours = @first_open < hour_count - 1
  live hint = if @has_several_hours { " Try drawing several hours." } else { "" }

  <div class="advice">
    <Icon name={icons.droplets}/>
    <div>
      <p id="best-next">
        if advice.best_next is some(best) {
          <b>"{words.hour(best.hour)} is the best hour for more water."</b>
          " Adding {best.mwh} MWh {effect(best.spared)}."
        } else if advice.next_lots.any(lot => lot.spared > 0) {
          <b>"Every hour that would spare anyone worsens the shortfall."</b> {@hint}
        } else if desk.toll.person_hours() == 0 {
          <b>"Nobody loses power,"</b> " so no more water is needed."
        } else if @is_rest_covered {
          <b>"Nobody loses power in the open hours,"</b> " so no more water is needed."
        } else if desk.plan.reservoir.stored == 0 {
          <b>"The reservoir is empty."</b> " Raise the stored water to fill it."
        } else if desk.plan.reservoir.left() == 0 {
          <b>"No water is left."</b>
          if @open_mwh > 0 and @has_several_hours { " Lower one hour to raise another." }
        } else {
          <b>"No single lot of water would spare anyone."</b> {@hint}
        }
      </p>
      <p id="best-released" class="muted">
        if advice.best_released is some(best) {
          "Of {@judged}, {words.hour(best.hour)} does the most. It {effect(best.spared)}."
        } else if desk.plan.reservoir.stored == 0 {
          "None is released."
        } else if desk.plan.reservoir.released() == 0 {
          "None is released yet. Draw on the water chart, or press a bar."
        } else if @open_mwh == 0 {
          "All the water that's released is in locked hours."
        } else {
          "No one hour of {@judged} spares anyone."
        }
      </p>
    </div>
    <div class="row">
      <button
        class="primary small"
        disabled={not advice.can_release}
        on.click={advice.release_best()}
      >
        "Release it"
      </button>
      <button
        class="small"
        data-tip="Searches for a better curve. It covers shortfalls first, and then spares people."
        disabled={not entry.can_press(not desk.is_searching, _ => true)}
        on.click={desk.spend_water()}
      >
        <Icon name={icons.sparkles}/>
        "Spend it for me"
      </button>
    </div>
  </div>
}
