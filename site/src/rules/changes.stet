// Who needs telling: how the timetable differs from what the town was told.
import ./clock { period_count }
import ./plan { Lock }
import ./timetable { Timetable }
import ./town { Block }
import ./turns { Run, are_apart, covers }

pub data Change { block: Block, newly_off: List<Run>, no_longer_off: List<Run> }

// Whether a change has just the half hours that differ, with those that touch joined.
spec fn is_exact(change: Change, lock: Lock, timetable: Timetable) -> Bool {
  are_apart(change.newly_off, period_count)
    and are_apart(change.no_longer_off, period_count)
    and every number in 0..period_count {
      is_off = timetable.periods[number].is_off[Int(change.block)]
      was_told = lock.told[Int(change.block)][number]
      covers(change.newly_off, number) == (is_off and not was_told)
        and covers(change.no_longer_off, number) == (was_told and not is_off)
    }
}

spec fn has_new_times(block: Block, lock: Lock, timetable: Timetable) -> Bool {
  any number in 0..period_count {
    timetable.periods[number].is_off[Int(block)] != lock.told[Int(block)][number]
  }
}

// There's one for each block whose times differ, in the town's order.
pub fn since(lock: Lock, timetable: Timetable) -> List<Change> {
  claim every change in result { is_exact(change, lock, timetable) }
  claim every block: Block {
    (any change in result { change.block == block }) == has_new_times(block, lock, timetable)
  }

  claim every index in 1..result.size { Int(result[index - 1].block) < Int(result[index].block) }

  Block.all
    .map(block => of_block(block, lock, timetable))
    .filter(change => not change.newly_off.is_empty() or not change.no_longer_off.is_empty())
}

fn of_block(block: Block, lock: Lock, timetable: Timetable) -> Change {
  claim result.block == block and is_exact(result, lock, timetable)
  claim has_new_times(block, lock, timetable)
    == (result.newly_off.size > 0 or result.no_longer_off.size > 0)

  told = lock.told[Int(block)]
  is_off = timetable.periods.map(period => period.is_off[Int(block)])
  Change {
    block,
    newly_off: turns.runs(
      List.filled_by(period_count, number => is_off[number] and not told[number])
    ),
    no_longer_off: turns.runs(
      List.filled_by(period_count, number => told[number] and not is_off[number])
    ),
  }
}
