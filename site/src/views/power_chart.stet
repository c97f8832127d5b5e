// Demand and supply, over a column for each period that shows where the power goes.
import ../desk
import ../rules/balance { Balance }
import ../rules/clock { hour_count, hour_of }
import ../rules/period { Period, usual_kw }
import ../rules/plan { Plan, max_mw }
import ../rules/timetable { Timetable }
import ./plot { Plot }
import ./scales { PlotHours }
import ./steps

pub view PowerChart() {
  live with_water = List.filled_by(
    hour_count,
    hour => Int(desk.plan.supply[hour] + desk.plan.reservoir.releases[hour]),
  )

  // The scale leaves out a drag that's under way, so that it never shifts under the pointer.
  live top_mw = top_mw_for(desk.settled)

  <div class="lane">
    <header>
      <h2>"The gap " <small>"MW"</small></h2>
      <Legend/>
    </header>
    <Plot id="power" class="power" curves={[:supply, :demand]} top_mw={@top_mw} grid_mw={200}>
      for period in desk.timetable.periods key period.number { <Column period={period}/> }
      <path class="curve release" d={steps.line(@with_water)}/>
    </Plot>
  </div>
  <PlotHours/>
}

// A surge, or water on top of the supply, can reach above the highest level that a curve can have.
fn top_mw_for(plan: Plan) -> Int {
  var top_mw = max_mw
  for period in Timetable(plan).periods {
    balance = Balance(plan, period)
    tallest_kw = max(balance.demand_kw + balance.surge_kw, balance.available_kw)
    top_mw = max(top_mw, tallest_kw.ceil_div(100_000) * 100)
  }

  top_mw
}

view Legend() {
  <ul class="legend">
    <li class="demand">"Demand"</li>
    <li class="supply">"Supply"</li>
    <li class="release">"Water on top"</li>
    <li class="served">"Power in use"</li>
    <li class="surge">"Restart surge"</li>
    <li class="off">"A block off"</li>
    <li class="short">"Still short"</li>
    if desk.plan.has_locked_hours() { <li class="locked">"Locked"</li> }
  </ul>
}

// From the bottom, that's the usual load of the blocks with power, their surge, and a brick for
// each block that's off. The water sits on the supply, and any load above the two is painted as
// short.
view Column(period: Period) {
  live hour = hour_of(period.number)
  live balance = Balance(desk.plan, period)
  live load = @balance.load_kw()
  live bricks = period.blocks_off().map(block => Int(usual_kw(block, desk.plan.demand[@hour])))

  <g class="column" class.falls-short={period.is_short()} transform="translate({period.number} 0)">
    <Bar kind="served" from_kw={0} kw={@load - @balance.surge_kw}/>
    <Bar
      kind="release"
      from_kw={desk.plan.supply[@hour] * 1000}
      kw={desk.plan.reservoir.releases[@hour] * 1000}
    />
    <Bar kind="surge" from_kw={@load - @balance.surge_kw} kw={@balance.surge_kw}/>
    for index, kw in @bricks key index {
      <Bar kind="off" from_kw={@load + @bricks[..index].sum()} kw={kw}/>
    }
    <Bar kind="short" from_kw={@balance.available_kw} kw={period.short_kw}/>
  </g>
}

view Bar(kind: Literal, from_kw: Int, kw: Int) {
  if kw > 0 {
    <rect class={kind} x="0.05" width="0.9" y={F64(from_kw) / 1000.0} height={F64(kw) / 1000.0}/>
  }
}
