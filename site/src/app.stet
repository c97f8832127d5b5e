import ./views/outages { Outages }
import ./views/power_chart { PowerChart }
import ./views/top_bar { TopBar }
import ./views/totals { Totals }

view Page() {
  <div class="page dark">
    <TopBar/>
    <main>
      <Totals/>
      <div class="board">
        <section class="card" aria-label="Curves">
          <PowerChart/>
        </section>
        <Outages/>
      </div>
    </main>
  </div>
}
