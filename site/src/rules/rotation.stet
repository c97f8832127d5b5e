// Who goes without power in one period. A block is known here by its position in a list.

// `mid_turn` is a block whose turn has begun and isn't over. `resting` is one that has just had a
// turn, and is owed some time with power.
pub type Status = mid_turn | ready | resting | protected

pub fn Status.is_eligible(self) -> Bool { self is :mid_turn | :ready }

// `draw_kw` is what the block would take if it had power, with any surge.
pub data Contender { status: Status, minutes_off: Size, draw_kw: Size }

// A turn that has begun goes on before a new one starts. Otherwise the fewest minutes go first, and
// ties keep the list's order. So of any two eligible blocks, just one is ahead.
spec fn is_ahead(contenders: [Contender], block: Int, other: Int) -> Bool {
  (a, b) = (contenders[block], contenders[other])
  if a.status != b.status { return a.status == :mid_turn }
  if a.minutes_off != b.minutes_off { a.minutes_off < b.minutes_off } else { block < other }
}

// Returns the eligible blocks, in the order that they're switched off.
pub fn queue(contenders: [Contender]) -> List<Size> {
  claim every block in result {
    block < contenders.size and contenders[block].status.is_eligible()
  }

  claim every block in 0..contenders.size {
    if contenders[block].status.is_eligible() { result.has(block) }
  }

  claim every later in 0..result.size {
    every earlier in 0..later { is_ahead(contenders, result[earlier], result[later]) }
  }

  var waiting = List<Size>()
  for block, contender in contenders {
    invariant every later in 0..waiting.size {
      waiting[later] < block and every earlier in 0..later { waiting[earlier] < waiting[later] }
    }

    if contender.status.is_eligible() { waiting.push(block) }
  }

  waiting.sort_by(block => (contenders[block].status != :mid_turn, contenders[block].minutes_off))
  waiting
}

// `draws_kw` is what each block takes once the cut has been made.
pub data Cut { is_off: List<Bool>, draws_kw: List<Int> }

// Switches off whole blocks from the front of the queue, until the rest fit in what's available or
// the queue runs out.
pub fn cut(contenders: [Contender], available_kw: Int) -> Cut {
  claim result.is_off.size == contenders.size and result.draws_kw.size == contenders.size
  claim every block in 0..contenders.size {
    result.draws_kw[block] == if result.is_off[block] { 0 } else { contenders[block].draw_kw }
  }

  claim every block in 0..contenders.size {
    if result.is_off[block] { contenders[block].status.is_eligible() }
  }

  // No eligible block keeps its power while one that's behind it goes without.
  claim every off in 0..contenders.size {
    every on in 0..contenders.size {
      if result.is_off[off] and not result.is_off[on] and contenders[on].status.is_eligible() {
        is_ahead(contenders, off, on)
      }
    }
  }

  // The load is left too high only when there's nobody else to switch off.
  claim every block in 0..contenders.size {
    if result.draws_kw.sum() > available_kw and contenders[block].status.is_eligible() {
      result.is_off[block]
    }
  }

  // The cutting stops as soon as it can, so the last block to go couldn't have stayed on.
  claim not result.is_off.has(true) or any block in 0..contenders.size {
    result.is_off[block]
      and result.draws_kw.sum() + contenders[block].draw_kw > available_kw
      and every other in 0..contenders.size {
        if result.is_off[other] and other != block { is_ahead(contenders, other, block) }
      }
  }

  var is_off = List.filled(contenders.size, false)
  var draws_kw = contenders.map(contender => Int(contender.draw_kw))
  for block in queue(contenders) {
    if draws_kw.sum() <= available_kw { break }
    is_off[block] = true
    draws_kw[block] = 0
  }

  Cut { is_off, draws_kw }
}
