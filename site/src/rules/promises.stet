// What every period of the timetable promises the town. These are only for claims. They don't call
// the scheduler's own helpers, so that one slip can't change both.
import ./period { Period }
import ./plan { Plan }
import ./standing { Standing, Terms }
import ./town { Block, block_count }

// A locked period has the terms that its hour kept, and any later one has the plan's.
pub spec fn terms_in(plan: Plan, number: Int) -> Terms {
  if plan.lock is some(lock) and 0 <= number < 2 * lock.kept.size {
    return lock.kept[number / 2].terms
  }

  plan.terms
}

pub spec fn is_protected_in(plan: Plan, number: Int, block: Int) -> Bool {
  if plan.lock is some(lock) and 0 <= number < 2 * lock.kept.size {
    return lock.kept[number / 2].is_protected[block]
  }

  plan.is_protected[block]
}

pub spec fn has_same_policy(a: Plan, b: Plan, number: Int) -> Bool {
  terms_in(a, number) == terms_in(b, number) and every block in 0..block_count {
    is_protected_in(a, number, block) == is_protected_in(b, number, block)
  }
}

// Whether two plans give a period the same terms, protection and levels.
pub spec fn has_same_inputs(a: Plan, b: Plan, number: Int) -> Bool {
  hour = number / 2
  has_same_policy(a, b, number)
    and a.demand[hour] == b.demand[hour]
    and a.supply[hour] == b.supply[hour]
    and a.reservoir.releases[hour] == b.reservoir.releases[hour]
}

pub spec fn spares_protected(plan: Plan, period: Period) -> Bool {
  every block in 0..block_count {
    not (is_protected_in(plan, period.number, block) and period.is_off[block])
  }
}

// A block can't go off if its turn is over, or its rest isn't.
spec fn terms_allow(terms: Terms, standing: Standing) -> Bool {
  if standing.is_off { standing.streak + 30 <= terms.turn } else { standing.streak >= terms.rest }
}

spec fn is_eligible(plan: Plan, period: Period, block: Int) -> Bool {
  not is_protected_in(plan, period.number, block)
    and terms_allow(terms_in(plan, period.number), period.before[block])
}

// By the scheduler's count, no turn runs over, and no rest is cut short.
pub spec fn keeps_terms(terms: Terms, period: Period) -> Bool {
  every block in 0..block_count {
    if period.is_off[block] { terms_allow(terms, period.before[block]) }
  }
}

// Whether a block was off in a period. Negative numbers go back before midnight, where the opening
// says how long the block's last turn or rest had lasted.
pub spec fn was_off(plan: Plan, periods: [Period], block: Int, number: Int) -> Bool {
  if number >= 0 { return periods[number].is_off[block] }
  opening = plan.opening[block]
  if -30 * number <= opening.streak { opening.is_off } else { not opening.is_off }
}

// A block that has been off for the whole of the longest turn has power.
pub spec fn ends_turns_on_time(plan: Plan, periods: [Period]) -> Bool {
  every block in 0..block_count {
    every number in 0..periods.size {
      turn_is_over = every earlier in number - terms_in(plan, number).turn / 30..number {
        was_off(plan, periods, block, earlier)
      }

      if turn_is_over { not periods[number].is_off[block] }
    }
  }
}

// A block that starts a turn has had power for the whole of the last rest's length.
pub spec fn gives_whole_rests(plan: Plan, periods: [Period]) -> Bool {
  every block in 0..block_count {
    every number in 0..periods.size {
      if periods[number].is_off[block] and not was_off(plan, periods, block, number - 1) {
        every earlier in number - terms_in(plan, number).rest / 30..number {
          not was_off(plan, periods, block, earlier)
        }
      }
    }
  }
}

// Whether this is just how long the block has been off, or on, as a period begins. Nothing is
// counted beyond four hours.
pub spec fn is_true_streak(
  plan: Plan,
  periods: [Period],
  block: Int,
  number: Int,
  standing: Standing,
) -> Bool {
  start = number - standing.streak / 30
  (every earlier in start..number { was_off(plan, periods, block, earlier) == standing.is_off })
    and (standing.streak == 240 or was_off(plan, periods, block, start - 1) != standing.is_off)
}

pub spec fn has_true_streaks(plan: Plan, periods: [Period]) -> Bool {
  every number, period in periods {
    every block in 0..block_count {
      is_true_streak(plan, periods, block, number, period.before[block])
    }
  }
}

// When a block starts a turn, no eligible block that keeps its power has had fewer minutes off. And
// when turns end early, those with the most minutes get their power back first.
pub spec fn is_fair(plan: Plan, period: Period) -> Bool {
  every off in 0..block_count {
    every on in 0..block_count {
      if period.is_off[off] and not period.is_off[on] and is_eligible(plan, period, on) {
        if not period.before[off].is_off or period.before[on].is_off {
          period.before[off].minutes_off <= period.before[on].minutes_off
        }
      }
    }
  }
}

// The whole order of the queue. Turns that have begun come first, then the fewest minutes, and then
// the town's list.
pub spec fn goes_before(period: Period, block: Int, other: Int) -> Bool {
  (a, b) = (period.before[block], period.before[other])
  (a.is_off and not b.is_off)
    or (a.is_off == b.is_off and a.minutes_off < b.minutes_off)
    or (a.is_off == b.is_off and a.minutes_off == b.minutes_off and block < other)
}

// The blocks that are off are the front of the queue.
pub spec fn follows_queue(plan: Plan, period: Period) -> Bool {
  every off in 0..block_count {
    every on in 0..block_count {
      if period.is_off[off] and is_waiting(plan, period, on) { goes_before(period, off, on) }
    }
  }
}

pub spec fn is_waiting(plan: Plan, period: Period, block: Int) -> Bool {
  is_eligible(plan, period, block) and not period.is_off[block]
}

// Whether a block has power, and this period's terms would let it go off in the one after.
pub spec fn can_go_off_next(plan: Plan, period: Period, block: Int) -> Bool {
  before = period.before[block]
  rested = if before.is_off { 30 } else { before.streak + 30 }
  not is_protected_in(plan, period.number, block)
    and not period.is_off[block]
    and rested >= terms_in(plan, period.number).rest
}

// A block with power takes its share of the demand, and the surge too if it has just come back.
spec fn wanted_kw(plan: Plan, period: Period, block: Int) -> Int {
  usual = plan.demand[period.number / 2] * 10 * Block.all[block].share
  surge = terms_in(plan, period.number).surge
  usual + if period.before[block].is_off { (usual * surge + 99) / 100 } else { 0 }
}

pub spec fn counts_every_draw(plan: Plan, period: Period) -> Bool {
  every block in 0..block_count {
    period.draws_kw[block] == if period.is_off[block] { 0 } else { wanted_kw(plan, period, block) }
  }
}

// This is negative when there's power to spare.
spec fn excess_kw(plan: Plan, period: Period) -> Int {
  hour = period.number / 2
  period.draws_kw.sum() - 1000 * (plan.supply[hour] + plan.reservoir.releases[hour])
}

// A period is marked if it lacks any power at all, with just what it lacks, and only once every
// eligible block is off. The page draws its marks by `is_short`.
pub spec fn marks_shortfall(plan: Plan, period: Period) -> Bool {
  period.is_short() == (excess_kw(plan, period) > 0)
    and period.short_kw == max(0, excess_kw(plan, period))
    and every block in 0..block_count {
      if period.short_kw > 0 and is_eligible(plan, period, block) { period.is_off[block] }
    }
}

// Either everyone has power, or the last block to go off wouldn't have fitted.
pub spec fn cuts_only_for_need(plan: Plan, period: Period) -> Bool {
  not period.is_off.has(true) or any block in 0..block_count {
    period.is_off[block]
      and excess_kw(plan, period) + wanted_kw(plan, period, block) > 0
      and every other in 0..block_count {
        if period.is_off[other] and other != block { goes_before(period, other, block) }
      }
  }
}

// The load that a period counts as served, beyond what the supply gives. Only water can carry it.
pub spec fn water_kw(plan: Plan, period: Period) -> Int {
  max(0, period.draws_kw.sum() - period.short_kw - 1000 * plan.supply[period.number / 2])
}

// The timetable never counts on more energy than is stored. Both sides are in kilowatt-minutes.
pub spec fn lives_within_store(plan: Plan, periods: [Period]) -> Bool {
  periods.sum(period => water_kw(plan, period)) * 30 <= plan.reservoir.stored * 1000 * 60
}
