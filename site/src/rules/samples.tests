// Plans for the tests of several modules.
import ./clock { Hour, hour_count }
import ./lock
import ./plain { Slot }
import ./plan { Megawatts, Plan }
import ./reservoir { Reservoir, Stored }
import ./standing { Standing, Terms }
import ./timetable { Timetable }
import ./town { Block, block_count }

// At 500 MW, each percent of the demand is 5 MW. So Hillcrest draws 30 MW, Northgate 35, and
// Orchard and Waterworks 25 each.
pub fn flat_plan(supply: Megawatts, stored: Stored = 0) -> Plan {
  Plan {
    demand: [500; hour_count],
    supply: [supply; hour_count],
    reservoir: Reservoir(stored),
    terms: Terms { turn: 60, rest: 30, surge: 0 },
  }
}

// Protects every other block, so that a test can follow one block's turns.
pub fn only_hillcrest_can_go_off(take plan: Plan) -> Plan {
  plan.is_protected.fill(true)
  plan.is_protected[Int(Block.hillcrest)] = false
  plan
}

// Only Hillcrest can go off, and it rests for two hours. These are the megawatts that are missing
// in some hours, and each that's left short puts 1,000 people at risk.
pub fn plan_with_gaps(gaps: [(Int, Int)]) -> Plan {
  var plan = only_hillcrest_can_go_off(flat_plan(480, stored: 40))
  plan.demand.fill(480)
  for (hour, mw) in gaps { plan.supply[hour] -= mw }
  plan.terms.rest = 120
  plan
}

// Every block is protected, and Orchard has just come back. Its 5% of 1 MW surges by 1%, which is
// half a kilowatt, and is rounded up. So the first period is 1 kW short, and no other is.
pub fn barely_short_plan() -> Plan {
  var plan = flat_plan(1)
  plan.demand.fill(1)
  plan.terms.surge = 1
  plan.is_protected.fill(true)
  plan.opening[Int(Block.orchard)] = Standing { minutes_off: 30, is_off: true, streak: 30 }
  plan
}

// The parts of a plan, for a test to generate. A day's minutes fit in a u16 many times over.
pub data Sketch {
  demand: [Megawatts; hour_count],
  supply: [Megawatts; hour_count],
  stored: Stored,
  releases: [u8; hour_count],
  terms: Terms,
  protected: List<u8>,
  opening: [Opening; block_count],
}

// A block may open the day partway through a turn or a rest.
pub data Opening { minutes_off: u16, is_off: Bool, periods: u8 }

pub fn Sketch.plan(self) -> Plan {
  var plan = Plan { demand: @demand, supply: @supply, reservoir: Reservoir(@stored), terms: @terms }
  for hour in 0..hour_count { plan.reservoir.set_release(hour, @releases[hour]) }
  for block in @protected { plan.is_protected[Int(block) % block_count] = true }
  for block, opening in @opening {
    streak = 240 - 30 * (Int(opening.periods) % 8)
    plan.opening[block] = Standing {
      minutes_off: opening.minutes_off,
      is_off: opening.is_off,
      streak,
    }
  }

  plan
}

// A lock, and the terms and the protection that are changed after it.
pub data Replan { hour: Hour, terms: Terms, toggled: List<Block> }
pub type Replans = List<Replan> where it.size <= 4

pub fn Replan.applied_to(self, plan: Plan) -> Plan {
  var next = Plan { ..lock.before(plan, @hour), terms: @terms }
  for block in @toggled {
    next.is_protected[Int(block)] = not next.is_protected[Int(block)]
  }

  next
}

// A plan that has been locked at least once.
pub data LockedSketch { sketch: Sketch, first: Replan, others: Replans }

pub fn LockedSketch.replans(self) -> List<Replan> {
  var replans = copy @others
  replans.push(@first)
  replans.sorted_by(replan => replan.hour)
}

pub fn LockedSketch.before_last_lock(self) -> Plan {
  var plan = @sketch.plan()
  for replan in @replans()[..@others.size] { plan = replan.applied_to(plan) }
  plan
}

pub fn LockedSketch.plan(self) -> Plan { @replans()[@others.size].applied_to(@before_last_lock()) }

// A timetable in the plain scheduler's form.
pub fn slots_of(timetable: Timetable) -> List<Slot> {
  timetable.periods.map(period => Slot {
    off: period.blocks_off(),
    load_kw: period.draws_kw.sum(),
    short_kw: period.short_kw,
  })
}
