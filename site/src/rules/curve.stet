// The three curves of a plan, which are all read and changed in the same way.
import ./clock { Hour, hour_count }
import ./plan { Plan, max_mw }
import ./reservoir { turbine_mw }

pub table Curve | label: Str | limit: Int {
  demand        | "Demand"   | max_mw
  supply        | "Supply"   | max_mw
  release       | "Water"    | turbine_mw
}

pub fn Curve.level(self, plan: Plan, hour: Hour) -> Int {
  match self {
    :demand => plan.demand[hour]
    :supply => plan.supply[hour]
    :release => plan.reservoir.releases[hour]
  }
}

pub fn Curve.levels(self, plan: Plan) -> List<Int> {
  List.filled_by(hour_count, hour => @level(plan, hour))
}

// Whether two plans differ in nothing but their curves.
pub spec fn has_same_setup(a: Plan, b: Plan) -> Bool {
  a.reservoir.stored == b.reservoir.stored
    and a == Plan { ..b, demand: a.demand, supply: a.supply, reservoir: a.reservoir }
}

// The level stops at the curve's limits, and a release also stops when the store is spent.
pub fn Curve.set(self, edit plan: Plan, hour: Hour, wanted: Int) {
  claim if self != :release { @level(plan, hour) == wanted.clamp(0, max_mw) }
  claim every curve: Curve {
    every other: Hour {
      if curve != self or other != hour { curve.level(plan, other) == curve.level(old plan, other) }
    }
  }

  claim has_same_setup(plan, old plan)

  match self {
    :demand => plan.demand[hour] = wanted.clamp(0, max_mw)
    :supply => plan.supply[hour] = wanted.clamp(0, max_mw)
    :release => plan.reservoir.set_release(hour, wanted)
  }
}
