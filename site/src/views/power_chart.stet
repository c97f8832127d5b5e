// Demand and supply, over a column for each period that shows where the power goes.
import ../desk
import ../rules/balance { Balance }
import ../rules/clock { hour_count, hour_of, period_count }
import ../rules/period { Period, usual_kw }
import ../rules/plan { max_mw }
import ./axes { HourScale, PowerScale }
import ./steps

pub view PowerChart() {
  live demand = desk.plan.demand.map(mw => Int(mw))
  live supply = desk.plan.supply.map(mw => Int(mw))
  live with_water =
    List.filled_by(hour_count, hour => @supply[hour] + desk.plan.reservoir.releases[hour])

  <div class="lane">
    <header>
      <h2>"The gap " <small>"MW"</small></h2>
      <Legend/>
    </header>
    <div class="plot">
      <PowerScale top={max_mw} step={200}/>
      <svg
        viewBox="0 -{max_mw} {period_count} {max_mw}"
        preserveAspectRatio="none"
        aria-hidden="true"
      >
        <g transform="scale(1 -1)">
          for period in desk.timetable.periods key period.number { <Column period={period}/> }
          <path class="curve release" d={steps.line(@with_water)}/>
          <path class="curve supply" d={steps.line(@supply)}/>
          <path class="curve demand" d={steps.line(@demand)}/>
        </g>
      </svg>
    </div>
  </div>
  <HourScale/>
}

view Legend() {
  <ul class="legend">
    <li class="demand">"Demand"</li>
    <li class="supply">"Supply"</li>
    <li class="release">"Water on top"</li>
    <li class="served">"Power in use"</li>
    <li class="surge">"Restart surge"</li>
    <li class="off">"A block off"</li>
    <li class="short">"Still short"</li>
  </ul>
}

// From the bottom, that's the usual load of the blocks with power, their surge, and a brick for
// each block that's off. The water sits on the supply, and any load above the two is painted as
// short.
view Column(period: Period) {
  live hour = hour_of(period.number)
  live balance = Balance(desk.plan, period)
  live load = @balance.load_kw()
  live bricks = period.blocks_off().map(block => Int(usual_kw(block, desk.plan.demand[@hour])))

  <g class="column" transform="translate({period.number} 0)">
    <Bar kind="served" from_kw={0} kw={@load - @balance.surge_kw}/>
    <Bar
      kind="release"
      from_kw={desk.plan.supply[@hour] * 1000}
      kw={desk.plan.reservoir.releases[@hour] * 1000}
    />
    <Bar kind="surge" from_kw={@load - @balance.surge_kw} kw={@balance.surge_kw}/>
    for index, kw in @bricks key index {
      <Bar kind="off" from_kw={@load + @bricks[..index].sum()} kw={kw}/>
    }
    <Bar kind="short" from_kw={@balance.available_kw} kw={period.short_kw}/>
  </g>
}

view Bar(kind: Literal, from_kw: Int, kw: Int) {
  if kw > 0 {
    <rect class={kind} x="0.05" width="0.9" y={F64(from_kw) / 1000.0} height={F64(kw) / 1000.0}/>
  }
}
