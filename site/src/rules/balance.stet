// Where a period's power goes, for the chart to stack up and the page to explain.
import ./clock { hour_of }
import ./period { Period, available_kw, usual_kw }
import ./plan { Plan }

// `surge_kw` is the surge of the blocks that are back on, and `shed_kw` is the usual load of those
// that are off.
pub data Balance { demand_kw: Int, surge_kw: Int, shed_kw: Int, available_kw: Int }

pub fn Balance.new(plan: Plan, period: Period) -> Balance {
  demand = plan.demand[hour_of(period.number)]
  shed_kw = period.blocks_off().sum(block => Int(usual_kw(block, demand)))
  Balance {
    demand_kw: demand * 1000,
    surge_kw: period.draws_kw.sum() - (demand * 1000 - shed_kw),
    shed_kw,
    available_kw: available_kw(plan, period.number),
  }
}

// What the blocks that have power draw, with their surge.
pub fn Balance.load_kw(self) -> Int { @demand_kw + @surge_kw - @shed_kw }
