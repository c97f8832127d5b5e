// How times and amounts are written.
import ./rules/clock { period_minutes, periods_per_hour }
import ./rules/turns { Run }

// The time at which a period starts. Period 48 is the end of the day.
pub fn time(period: Int) -> Text {
  minutes = period * period_minutes
  "{(minutes / 60).zero_pad(2)}:{(minutes % 60).zero_pad(2)}"
}

pub fn hour(number: Int) -> Text { time(number * periods_per_hour) }

pub fn span(from: Int, to: Int) -> Text { "{time(from)}–{time(to)}" }

pub fn spans(runs: [Run]) -> Text { runs.map(run => span(run.from, run.to)).join(", ") }

pub fn duration(minutes: Int) -> Text {
  if minutes < 60 { return "{minutes} min" }
  if minutes % 60 == 0 { "{minutes / 60} h" } else { "{minutes / 60} h {minutes % 60} min" }
}

// Nothing is rounded, so that a sum adds up as it's shown, and a small shortfall never reads as
// zero.
pub fn megawatts(kw: Int) -> Text {
  decimals = if kw % 100 == 0 { 1 } else if kw % 10 == 0 { 2 } else { 3 }
  "{(F64(kw) / 1000.0).to_fixed(decimals)} MW"
}

// What some water does for the town, as in "spares 27,000 person-hours".
pub fn effect(spared: Int) -> Text {
  if spared == 0 { return "spares nobody" }
  "{if spared > 0 { "spares" } else { "costs" }} {spared.abs().with_commas()} person-hours"
}

expect hour(7) == "07:00" and span(37, 48) == "18:30–24:00"
expect [0, 30, 60, 150].map(duration) == ["0 min", "30 min", "1 h", "2 h 30 min"]
expect [0, 1, 35_000, 35_210].map(megawatts) == ["0.0 MW", "0.001 MW", "35.0 MW", "35.21 MW"]
