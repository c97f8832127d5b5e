// The curve that releases the stored water, beside what's left in the reservoir and the buttons
// that move it.
import ../desk
import ../entry
import ../rules/curve { Curve }
import ../rules/reservoir { Direction, turbine_mw }
import ./plot { Plot }
import ./steps

pub view WaterChart() {
  <div class="lane">
    <header>
      <h2>"Water " <small>"MW"</small></h2>
      <Gauge/>
      <div class="moves">
        for direction in Direction.all { <MoveButton direction={direction}/> }
      </div>
    </header>
    <Plot
      id="water"
      class="water"
      curves={[:release]}
      top_mw={turbine_mw}
      grid_mw={60}
      is_canvas={true}
    >
      <path class="flow-area" d={steps.area(Curve.release.levels(desk.plan))}/>
    </Plot>
  </div>
}

view Gauge() {
  live left = desk.plan.reservoir.left()
  live stored = desk.plan.reservoir.stored

  <div class="gauge" class.spent={@left == 0}>
    <div class="tank"><div style.height="{@left * 100 / max(@stored, 1)}%"></div></div>
    <p id="water-left"><b>"{@left}"</b> " of {@stored} MWh left"</p>
  </div>
}

view MoveButton(direction: Direction) {
  live can_move =
    entry.can_press(desk.plan.can_move_water(direction), next => next.can_move_water(direction))

  <button
    id={button_id(direction)}
    class="small"
    aria-label="Move the water an hour {direction.name}"
    disabled={not @can_move}
    on.click={move(direction)}
  >
    {direction.label}
  </button>
}

fn button_id(direction: Direction) -> HtmlName { "move-{direction.name}" }

fn move(direction: Direction) {
  desk.move_water(direction)

  // The focus may still be in a level's field, which shows the plan's level once it's left. A
  // button that has disabled itself hands the focus to the other, which can take the move back.
  can_go_on = desk.plan.can_move_water(direction)
  Window.focus(button_id(if can_go_on { direction } else { direction.opposite() }))
}
