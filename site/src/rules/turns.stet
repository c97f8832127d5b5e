// The timetable as people read it: a list of turns for each block.
import ./clock { period_minutes }
import ./timetable { Timetable }
import ./town { Block }

// The periods from `from` up to, but not including, `to`.
pub data Run { from: Int, to: Int }

pub fn Run.minutes(self) -> Int { (@to - @from) * period_minutes }

// Joins the periods that are marked into unbroken runs.
pub fn runs(is_marked: [Bool]) -> List<Run> {
  claim every run in result { 0 <= run.from < run.to <= is_marked.size }
  claim every index in 1..result.size { result[index - 1].to < result[index].from }
  claim every period, marked in is_marked {
    marked == any run in result { run.from <= period < run.to }
  }

  var found = List<Run>()
  for period, marked in is_marked {
    if not marked { continue }
    if found.size > 0 and found[found.size - 1].to == period {
      found[found.size - 1].to = period + 1
    } else {
      found.push(Run { from: period, to: period + 1 })
    }
  }

  found
}

pub fn of_block(timetable: Timetable, block: Block) -> List<Run> {
  runs(timetable.periods.map(period => period.is_off[Int(block)]))
}

pub fn shortfalls(timetable: Timetable) -> List<Run> {
  runs(timetable.periods.map(period => period.is_short()))
}

expect runs([]) == [] and runs([false, false]) == []
expect runs([true, true, false, true]) == [Run { from: 0, to: 2 }, Run { from: 3, to: 4 }]
