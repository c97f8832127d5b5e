// The town at the time that the page is looking at, with its lights on or off.
import icons { Icon }
import ../desk
import ../moment
import ../rules/clock { PeriodNumber, period_count }
import ../rules/toll
import ../rules/town { Block }
import ../rules/turns
import ../words
import ./lock_bar { LockBar }
import ./skyline

pub view TownMap() {
  live sky = sky_at(moment.number)
  live people = toll.people_off(moment.period)

  <section
    class="town"
    aria-label="The town"
    class.flickers={moment.period.is_short()}
    style.background-color="hsl({@sky.hue} 42% {@sky.lightness}%)"
  >
    <header>
      <h2>{words.time(moment.number)}</h2>
      <p id="people-off">
        if @people > 0 {
          "{@people.with_commas()} people without power"
        } else {
          "Nobody is switched off"
        }
        if moment.period.is_short() { <b>", and still short"</b> }
      </p>
    </header>
    <ul>
      for block in Block.all { <Tile block={block}/> }
    </ul>
    <Controls/>
    <LockBar/>
  </section>
}

data Sky { hue: F64, lightness: F64 }

// The sky goes from night blue through a purple dawn to a dull day, which is never so bright that
// the windows can't be seen.
fn sky_at(number: PeriodNumber) -> Sky {
  daylight = ((15.0 - F64((number - 26).abs())) / 6.0).clamp(0.0, 1.0)
  dusk = 1.0 - (2.0 * daylight - 1.0).abs()
  Sky { hue: 230.0 - 20.0 * daylight + 50.0 * dusk, lightness: 19.0 + 17.0 * daylight }
}

type Look = dark | surging | lit | guarded

fn describe(block: Block) -> (Look, Text) {
  (period, index) = (moment.period, Int(block))
  policy = desk.plan.policy_at(moment.hour)
  if policy.is_protected[index] { return (:guarded, "Protected") }

  coming = turns.of_block(desk.timetable, block).first_where(run => run.to > period.number)
  if coming is some(run) and period.is_off[index] {
    return (:dark, "Off until {words.time(run.to)}")
  }

  if period.before[index].is_off and policy.terms.surge > 0 { return (:surging, "Back, surging") }

  (:lit, if coming is some(run) { "On until {words.time(run.from)}" } else { "On" })
}

view Tile(block: Block) {
  live picture = skyline.of(block)
  live state = describe(block)

  <li id="tile-{block.name}" class="is-{@state.0.name}">
    <svg viewBox="0 0 {skyline.width} {skyline.ground}" aria-hidden="true">
      <path class="walls" d={@picture.walls}/>
      <path class="windows" d={@picture.windows}/>
    </svg>
    <b>{block.label}</b>
    <small>{@state.1}</small>
  </li>
}

view Controls() {
  <footer>
    <button class="small" on.click={if moment.is_playing { moment.pause() } else { moment.play() }}>
      if moment.is_playing {
        <Icon name={icons.pause}/> "Pause"
      } else {
        <Icon name={icons.play}/> "Play the day"
      }
    </button>
    <input
      type="range"
      aria-label="Time of day"
      aria-valuetext={words.time(moment.number)}
      max={period_count - 1}
      value={moment.number}
      on.input={moment.go_to(value)}
    />
  </footer>
}
