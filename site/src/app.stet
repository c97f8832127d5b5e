import browser
import widgets/toasts
import widgets/tooltips
import ./commands
import ./entry
import ./views/advice_box { AdviceBox }
import ./views/ledger { Ledger }
import ./views/outages { Outages }
import ./views/power_chart { PowerChart }
import ./views/settings { Settings }
import ./views/top_bar { TopBar }
import ./views/totals { Totals }
import ./views/town_map { TownMap }
import ./views/water_chart { WaterChart }
import ./views/worth_chart { WorthChart }

view Page() {
  <div class="page dark" on.keydown={commands.press(event)} on.mount={entry.watch(element)}>
    <TopBar/>
    <main>
      <Totals/>
      <div class="board">
        <section class="card" aria-label="Curves">
          <PowerChart/>
          <WaterChart/>
          <WorthChart/>
          <AdviceBox/>
        </section>
        <Outages/>
      </div>
      <div class="side">
        <TownMap/>
        <Ledger/>
        <Settings/>
      </div>
    </main>
    <toasts.ToastList/>
    <tooltips.Tooltips/>
  </div>
}
