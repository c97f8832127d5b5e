// A slow scheduler for the tests to compare with. It keeps no standings: it reads all that it needs
// from the rows so far, and picks one block at a time. It calls none of the real rules.
import ./plan { Plan }
import ./town { Block }

// One half hour of its timetable.
pub data Slot { off: List<Block>, load_kw: Int, short_kw: Int }

// Each row says when a block was off, and runs on from one day into the next.
pub type Scheduler { rows: List<List<Bool>>, minutes: List<Int> }

// The rows begin with four hours that would have led to the plan's opening.
pub fn Scheduler.new(plan: Plan) -> Scheduler {
  rows = plan.opening.map(opening => {
    List.filled(8 - opening.streak / 30, not opening.is_off)
      + List.filled(opening.streak / 30, opening.is_off)
  })

  Scheduler { rows, minutes: plan.opening.map(opening => Int(opening.minutes_off)) }
}

// This ignores the plan's opening, and goes on from the rows.
pub fn Scheduler.add_day(edit self, plan: Plan) -> List<Slot> {
  var slots = List<Slot>()
  for hour in 0..24 {
    var then = copy plan
    if plan.lock is some(lock) and lock.kept.get(hour) is some(kept) {
      (then.terms, then.is_protected) = (kept.terms, kept.is_protected)
    }

    slots.append(@add_hour(then, hour))
  }

  slots
}

// This ignores any lock too.
pub fn Scheduler.add_hour(edit self, plan: Plan, hour: Int) -> List<Slot> {
  first = @add_slot(plan, hour)
  [first, @add_slot(plan, hour)]
}

pub fn first_day(plan: Plan) -> List<Slot> {
  var scheduler = Scheduler(plan)
  scheduler.add_day(plan)
}

fn Scheduler.add_slot(edit self, plan: Plan, hour: Int) -> Slot {
  supply_kw = 1000 * plan.supply[hour] + 1000 * plan.reservoir.releases[hour]
  var off = List<Block>()
  while @load_kw(plan, off, hour) > supply_kw { off.push(@next(plan, off) else break) }
  load_kw = @load_kw(plan, off, hour)

  for index, block in Block.all {
    @rows[index].push(off.has(block))
    if off.has(block) { @minutes[index] += 30 }
  }

  Slot { off: off.sorted_by(block => Int(block)), load_kw, short_kw: max(0, load_kw - supply_kw) }
}

fn Scheduler.load_kw(self, plan: Plan, off: [Block], hour: Int) -> Int {
  Block.all.filter(block => not off.has(block)).sum(block => {
    percent = if @rows[Int(block)].last() == true { 100 + plan.terms.surge } else { 100 }
    (plan.demand[hour] * block.share * percent).ceil_div(10)
  })
}

fn Scheduler.next(self, plan: Plan, off: [Block]) -> Block? {
  var eligible = List<(Bool, Int, Int)>()
  for index, row in @rows {
    if plan.is_protected[index] or off.has(Block.all[index]) { continue }
    was_off = row.last() == true
    turn = row[row.size - plan.terms.turn / 30..]
    rest = row[row.size - plan.terms.rest / 30..]
    if was_off and not turn.has(false) { continue }
    if not was_off and rest.has(true) { continue }
    eligible.push((not was_off, @minutes[index], index))
  }

  eligible.min().map(first => Block.all[first.2])
}

// The person-hours in the dark, and those at risk. Each slot is half an hour, and parts round up.
pub fn person_hours(slots: [Slot]) -> (Int, Int) {
  var dark = 0, at_risk = 0
  for slot in slots {
    var connected = 0
    for block in Block.all {
      if slot.off.has(block) { dark += block.people } else { connected += block.people }
    }

    if slot.short_kw > 0 {
      at_risk += (connected * slot.short_kw + slot.load_kw - 1) / slot.load_kw
    }
  }

  ((dark + 1) / 2, (at_risk + 1) / 2)
}
