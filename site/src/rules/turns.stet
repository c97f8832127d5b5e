// The timetable as people read it: a list of turns for each block.
import ./clock { period_count, period_minutes }
import ./timetable { Timetable }
import ./town { Block }

// The periods from `from` up to, but not including, `to`.
pub data Run { from: Int, to: Int }

pub fn Run.minutes(self) -> Int { (@to - @from) * period_minutes }

// Whether the runs are in order, lie within this many periods, and have a gap after each.
pub spec fn are_apart(found: [Run], count: Int) -> Bool {
  (every run in found { 0 <= run.from < run.to <= count })
    and every index in 1..found.size { found[index - 1].to < found[index].from }
}

pub spec fn covers(found: [Run], period: Int) -> Bool {
  any run in found { run.from <= period < run.to }
}

// Joins the periods that are marked into unbroken runs.
pub fn runs(is_marked: [Bool]) -> List<Run> {
  claim are_apart(result, is_marked.size)
  claim every period, marked in is_marked { covers(result, period) == marked }

  var found = List<Run>()
  for period, marked in is_marked {
    if not marked { continue }
    if found.size > 0 and found[found.size - 1].to == period {
      found[found.size - 1].to = period + 1
    } else {
      found.push(Run { from: period, to: period + 1 })
    }
  }

  found
}

pub fn of_block(timetable: Timetable, block: Block) -> List<Run> {
  claim are_apart(result, period_count)
  claim every number, period in timetable.periods {
    covers(result, number) == period.is_off[Int(block)]
  }

  runs(timetable.periods.map(period => period.is_off[Int(block)]))
}

pub fn shortfalls(timetable: Timetable) -> List<Run> {
  claim are_apart(result, period_count)
  claim every number, period in timetable.periods {
    covers(result, number) == (period.short_kw > 0)
  }

  runs(timetable.periods.map(period => period.is_short()))
}

expect runs([]) == [] and runs([false, false]) == []
expect runs([true, true, false, true]) == [Run { from: 0, to: 2 }, Run { from: 3, to: 4 }]
