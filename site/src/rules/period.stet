// One half hour of the timetable. Power is in kilowatts here, so that a block's share is exact.
import ./clock { PeriodNumber, hour_of }
import ./plan { Megawatts, Plan }
import ./promises
import ./rotation { Contender }
import ./standing { Percent, Standing }
import ./town { Block, block_count }

// The lists are in the order of `Block.all`. `before` is how the blocks stood as the period began,
// and `draws_kw` is what they take during it. `short_kw` is the load that nothing covers.
pub data Period {
  number: PeriodNumber,
  before: List<Standing>,
  is_off: List<Bool>,
  draws_kw: List<Int>,
  short_kw: Int,
} where before.size == block_count and is_off.size == block_count and draws_kw.size == block_count

pub fn Period.is_short(self) -> Bool { @short_kw > 0 }

pub fn Period.blocks_off(self) -> List<Block> {
  claim every block: Block { result.has(block) == @is_off[Int(block)] }

  Block.all.filter(block => @is_off[Int(block)])
}

pub fn Period.after(self) -> List<Standing> {
  List.filled_by(block_count, block => @before[block].after(@is_off[block]))
}

pub fn usual_kw(block: Block, demand: Megawatts) -> Size { demand * 10 * block.share }

// A surge is rounded up, so that it's never planned for as less than it is.
fn surge_kw(usual: Size, surge: Percent) -> Size {
  claim 100 * result >= usual * surge > 100 * (result - 1)

  (usual * surge + 99) / 100
}

// What a block takes if it has power. It surges if it was off in the period before.
fn draw_kw(block: Block, demand: Megawatts, surge: Percent, was_off: Bool) -> Size {
  usual = usual_kw(block, demand)
  if was_off { usual + surge_kw(usual, surge) } else { usual }
}

pub fn available_kw(plan: Plan, number: PeriodNumber) -> Int {
  (plan.supply[hour_of(number)] + plan.reservoir.releases[hour_of(number)]) * 1000
}

fn contenders(plan: Plan, number: PeriodNumber, before: [Standing]) -> List<Contender> {
  require before.size == block_count

  hour = hour_of(number)
  policy = plan.policy_at(hour)
  List.filled_by(block_count, block => Contender {
    status: before[block].status(policy.terms, policy.is_protected[block]),
    minutes_off: before[block].minutes_off,
    draw_kw: draw_kw(Block.all[block], plan.demand[hour], policy.terms.surge, before[block].is_off),
  })
}

// The blocks that could start a turn, in the order that they would. One whose turn has just ended
// early is left out, since its rest has begun.
pub fn Period.next_in_line(self, plan: Plan) -> List<Block> {
  claim every block: Block {
    result.has(block)
      == (promises.is_waiting(plan, self, Int(block)) and not @before[Int(block)].is_off)
  }

  claim every later in 0..result.size {
    every earlier in 0..later {
      promises.goes_before(self, Int(result[earlier]), Int(result[later]))
    }
  }

  // Nobody is warned ahead of a block with fewer minutes, or while they're owed a rest.
  claim every later in 0..result.size {
    every earlier in 0..later {
      @before[Int(result[earlier])].minutes_off <= @before[Int(result[later])].minutes_off
    }
  }

  claim every block in result { promises.can_go_off_next(plan, self, Int(block)) }

  queue = rotation.queue(contenders(plan, @number, @before))
  waiting = queue.filter(block => not @is_off[block] and not @before[block].is_off)
  waiting.map(block => Block.all[block])
}

pub fn Period.new(plan: Plan, number: PeriodNumber, take before: List<Standing>) -> Period {
  require before.size == block_count
  claim result.number == number and result.before == before
  claim promises.spares_protected(plan, result)
  claim promises.keeps_terms(promises.terms_in(plan, number), result)
  claim promises.is_fair(plan, result)
  claim promises.follows_queue(plan, result)
  claim promises.counts_every_draw(plan, result)
  claim promises.marks_shortfall(plan, result)
  claim promises.cuts_only_for_need(plan, result)

  available = available_kw(plan, number)
  cut = rotation.cut(contenders(plan, number, before), available)
  short_kw = max(0, cut.draws_kw.sum() - available)
  Period { number, before, is_off: cut.is_off, draws_kw: cut.draws_kw, short_kw }
}

// Nothing else in a plan affects a period, given how the blocks stand as it begins.
pub proof fn follows_from_inputs(a: Plan, b: Plan, number: PeriodNumber, before: List<Standing>) {
  require before.size == block_count and promises.has_same_inputs(a, b, number)
  require Period(a, number, before) returns _, Period(b, number, before) returns _
  claim Period(a, number, before) == Period(b, number, before)

  // The plan reaches the cut only through the contenders, and the power that's available.
  prove contenders(a, number, before) == contenders(b, number, before)
}
