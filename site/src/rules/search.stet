// Looks for a better way to spend the water, by moving it from hour to hour and keeping each move
// that helps. It works in small steps, so the page can show it. It may not find the best way of
// all.
import ./clock { Hour, hour_count }
import ./curve { keeps_locked_levels }
import ./plan { Plan }
import ./reservoir { turbine_mw }
import ./timetable { Timetable }
import ./toll { Toll }

const amounts = [40, 20, 10, 5]
const round_count = 3

// A lower cost is better. Shortfalls matter most, then outages, and then the water that's used.
fn cost_of(plan: Plan) -> (Int, Int, Int) {
  toll = Toll(Timetable(plan))
  (toll.at_risk, toll.dark, plan.reservoir.released())
}

pub type Search { pub readonly plan: Plan, cost: (Int, Int, Int), steps_taken: Size = 0 }
  claim @cost.0 == Toll(Timetable(@plan)).at_risk and @cost.1 == Toll(Timetable(@plan)).dark

spec fn differs_only_in_open_releases(a: Plan, b: Plan) -> Bool {
  a.reservoir.stored == b.reservoir.stored
    and a == Plan { ..b, reservoir: a.reservoir }
    and keeps_locked_levels(a, b)
}

pub fn Search.new(plan: Plan) -> Search {
  claim differs_only_in_open_releases(result.plan, plan)
  spec toll = Toll(Timetable(plan))
  claim (result.cost.0, result.cost.1) <= (toll.at_risk, toll.dark)

  var search = Search { plan, cost: cost_of(plan) }
  search.consider(leveled(plan))
  search
}

pub fn Search.is_done(self) -> Bool { @steps_taken >= round_count * hour_count }

// Each step works on one hour. It tries giving water back to the store, passing it to each other
// hour, and taking more from the store.
pub fn Search.step(edit self) {
  claim differs_only_in_open_releases(@plan, old @plan)

  // It may put more people in the dark, but only to leave fewer at risk.
  claim @cost <= old @cost

  hour = @steps_taken % hour_count
  @steps_taken += 1
  if @plan.is_locked(hour) { return }
  for amount in amounts {
    invariant @cost <= old @cost

    @consider(with_more(copy @plan, hour, -amount))
    for other in @plan.first_open_hour()..hour_count {
      invariant @cost <= old @cost

      if other == hour or @plan.reservoir.releases[hour] < amount { continue }
      @consider(with_more(with_more(copy @plan, hour, -amount), other, amount))
    }

    @consider(with_more(copy @plan, hour, amount))
  }
}

fn Search.consider(edit self, proposal: Plan) {
  if proposal == @plan { return }
  cost = cost_of(proposal)
  if cost < @cost { (@plan, @cost) = (proposal, cost) }
}

fn with_more(take plan: Plan, hour: Hour, mwh: Int) -> Plan {
  plan.with_release(hour, plan.reservoir.releases[hour] + mwh)
}

// The obvious way to spend the water, which is to keep pouring it into the deepest gap.
fn leveled(plan: Plan) -> Plan {
  var poured = copy plan
  for hour in 0..hour_count { poured = poured.with_release(hour, 0) }
  while poured.reservoir.left() > 0 {
    poured = with_more(poured, deepest_gap(poured) else break, 5)
  }

  poured
}

// An hour that's locked, or whose turbines are already at their limit, is left out.
fn deepest_gap(plan: Plan) -> Hour? {
  var deepest: Hour? = none, depth = 0
  for hour, release in plan.reservoir.releases {
    if plan.is_locked(hour) { continue }
    gap = plan.demand[hour] - plan.supply[hour] - release
    if gap > depth and release < turbine_mw { (deepest, depth) = (hour, gap) }
  }

  deepest
}
