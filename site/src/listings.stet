// The timetable in words, to look a block up in or to take away as a spreadsheet.
import csv
import fields
import ./rules/changes { Change }
import ./rules/plan { Plan }
import ./rules/timetable { Timetable }
import ./rules/town { Block }
import ./rules/turns
import ./words

// A block's row in the list.
pub data Listing { block: Text, people: Int, times: Text, minutes: Int }
pub Listing is fields.Fields

pub fn all(plan: Plan, timetable: Timetable) -> List<Listing> {
  Block.all.map(block => {
    runs = turns.of_block(timetable, block)
    is_protected = plan.is_protected[Int(block)]
    times = if runs.is_empty() {
      if is_protected { "Protected" } else { "No outage" }
    } else if is_protected {
      "{words.spans(runs)}, then protected"
    } else {
      words.spans(runs)
    }

    Listing {
      block: block.label,
      people: block.people,
      times,
      minutes: runs.sum(run => run.minutes()),
    }
  })
}

// What a block has to be told, now that its times have changed.
pub data Correction { block: Text, people: Int, newly_off: Text, no_longer_off: Text }
pub Correction is fields.Fields

pub fn Correction.new(change: Change) -> Correction {
  Correction {
    block: change.block.label,
    people: change.block.people,
    newly_off: words.spans(change.newly_off),
    no_longer_off: words.spans(change.no_longer_off),
  }
}

pub fn summary(corrections: [Correction]) -> Text {
  people = corrections.sum(correction => correction.people).with_commas()
  match corrections.size {
    0 => "No times have changed."
    1 => "1 block, with {people} people, has new times."
    else => "{corrections.size} blocks, with {people} people, have new times."
  }
}

// There's a row for each turn and for each period that falls short, in the order that they start.
pub fn spreadsheet(timetable: Timetable) -> Text {
  var rows = List<List<Text>>()
  for block in Block.all {
    for run in turns.of_block(timetable, block) {
      rows.push([
        words.time(run.from),
        words.time(run.to),
        "Outage",
        block.label,
        "{block.people}",
        "",
      ])
    }
  }

  for period in timetable.periods.filter(period => period.is_short()) {
    (from, to) = (words.time(period.number), words.time(period.number + 1))
    rows.push([from, to, "Shortfall", "", "", words.megawatts(period.short_kw)])
  }

  var writer = csv.Writer.for_people(',')
  writer.write_row(["From", "To", "Event", "Block", "People", "Short by"])
  for row in rows.sorted_by(row => row[0]) { writer.write_row(row) }
  writer.take_text()
}
