// The three curves of a plan, which are all read and changed in the same way.
import ./clock { Hour, hour_count }
import ./plan { Plan, max_mw }
import ./reservoir { turbine_mw }

pub table Curve | label: Str | limit: Int {
  demand        | "Demand"   | max_mw
  supply        | "Supply"   | max_mw
  release       | "Water"    | turbine_mw
}

pub fn Curve.level(self, plan: Plan, hour: Hour) -> Int {
  match self {
    :demand => plan.demand[hour]
    :supply => plan.supply[hour]
    :release => plan.reservoir.releases[hour]
  }
}

pub fn Curve.levels(self, plan: Plan) -> List<Int> {
  List.filled_by(hour_count, hour => @level(plan, hour))
}

// Whether two plans differ in nothing but their curves.
pub spec fn has_same_setup(a: Plan, b: Plan) -> Bool {
  a.reservoir.stored == b.reservoir.stored
    and a == Plan { ..b, demand: a.demand, supply: a.supply, reservoir: a.reservoir }
}

// Whether a plan has the lock that it had before, and the same levels in the locked hours.
pub spec fn keeps_locked_levels(plan: Plan, before: Plan) -> Bool {
  plan.lock == before.lock and every hour in 0..before.first_open_hour() {
    plan.demand[hour] == before.demand[hour]
      and plan.supply[hour] == before.supply[hour]
      and plan.reservoir.releases[hour] == before.reservoir.releases[hour]
  }
}

// The level stops at the curve's limits, and a release also stops when the store is spent. A locked
// hour's level stays as it is.
pub fn Curve.set(self, edit plan: Plan, hour: Hour, wanted: Int) {
  claim if self != :release and not plan.is_locked(hour) {
    @level(plan, hour) == wanted.clamp(0, max_mw)
  }

  claim every curve: Curve {
    every other: Hour {
      if curve != self or other != hour { curve.level(plan, other) == curve.level(old plan, other) }
    }
  }

  claim has_same_setup(plan, old plan) and keeps_locked_levels(plan, old plan)

  if plan.is_locked(hour) { return }
  match self {
    :demand => plan.demand[hour] = wanted.clamp(0, max_mw)
    :supply => plan.supply[hour] = wanted.clamp(0, max_mw)
    :release => plan.reservoir.set_release(hour, wanted)
  }
}
