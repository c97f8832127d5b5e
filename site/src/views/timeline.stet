// The timetable as a row of turns for each block, under the same hours as the charts.
import icons { Icon }
import ../desk
import ../moment
import ../rules/clock { hour_of, period_count }
import ../rules/town { Block }
import ../rules/turns { Run }
import ../words
import ./axes { Cursor, LockedHours, period_at, share_of_day }
import ./scales { TimelineHours }

pub view Timeline() {
  <p class="captions">
    <span>"Press a name to protect it."</span>
    <span id="minutes-heading">
      if desk.plan.day > 1 { "Minutes off in {desk.plan.day} days" } else { "Minutes off" }
    </span>
  </p>
  <div class="timeline">
    for block in Block.all { <Row block={block}/> }
    <div class="overlay" role="presentation" on.click={moment.go_to(period_at(event))}>
      <LockedHours/>
      <Cursor/>
      for run in turns.shortfalls(desk.timetable) key run.from {
        <div
          class="shortfall"
          role="img"
          aria-label="Short {words.span(run.from, run.to)}"
          style.left="{share_of_day(run.from)}%"
          style.width="{share_of_day(run.to - run.from)}%"
        >
          <span>"!"</span>
        </div>
      }
    </div>
  </div>
  <TimelineHours/>
}

view Row(block: Block) {
  live is_protected = desk.plan.is_protected[Int(block)]
  live runs = turns.of_block(desk.timetable, block)
  live minutes = desk.timetable.closing[Int(block)].minutes_off

  <div class="lane" id="row-{block.name}" class.protected={@is_protected}>
    <button
      class="plain"
      aria-label="Protect {block.label}"
      aria-pressed={@is_protected}
      on.click={desk.toggle_protection(block)}
    >
      <Icon name={if @is_protected { icons.shield_check } else { icons.shield }}/>
      {block.label}
    </button>
    <div class="track">
      for run in @runs key run.from { <Turn run={run}/> }
      if @is_protected {
        if @runs.last() is some(last) {
          <span class="note" style.left="{share_of_day(last.to)}%">
            <span>"Then protected"</span>
          </span>
        } else {
          <span class="note">"Protected, so never switched off"</span>
        }
      }
    </div>
    <span class="minutes">"{@minutes}" <span class="sr-only">" minutes off"</span></span>
  </div>
}

view Turn(run: Run) {
  <div
    class="turn"
    class.surges={run.to < period_count and desk.plan.policy_at(hour_of(run.to)).terms.surge > 0}
    style.left="{share_of_day(run.from)}%"
    style.width="{share_of_day(run.to - run.from)}%"
  >
    <span>{words.span(run.from, run.to)}</span>
  </div>
}
