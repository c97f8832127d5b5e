// The curve that releases the stored water, beside what's left in the reservoir.
import ../desk
import ../rules/curve { Curve }
import ../rules/reservoir { turbine_mw }
import ./plot { Plot }
import ./steps

pub view WaterChart() {
  <div class="lane">
    <header>
      <h2>"Water " <small>"MW"</small></h2>
      <Gauge/>
    </header>
    <Plot id="water" class="water" curves={[:release]} top={turbine_mw} grid={60} is_canvas={true}>
      <path class="flow-area" d={steps.area(Curve.release.levels(desk.plan))}/>
    </Plot>
  </div>
}

view Gauge() {
  live left = desk.plan.reservoir.left()
  live stored = desk.plan.reservoir.stored

  <div class="gauge" class.spent={@left == 0}>
    <div class="tank"><div style.height="{@left * 100 / max(@stored, 1)}%"></div></div>
    <p id="water-left"><b>"{@left}"</b> " of {@stored} MWh left"</p>
  </div>
}
