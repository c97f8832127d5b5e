// SVG paths for hourly values. A chart is 48 periods wide, and its heights are in megawatts.
import ../rules/clock { periods_per_hour }

// A level for each hour, joined by upright steps.
pub fn line(levels: [Int]) -> Text {
  var path = "M0 {levels.first() else 0}"
  for hour, level in levels { path.add("V{level}H{(hour + 1) * periods_per_hour}") }
  path
}

// The area under that line.
pub fn area(levels: [Int]) -> Text { "{line(levels)}V0H0Z" }

expect line([5, 8]) == "M0 5V5H2V8H4"
expect area([5, 8]) == "M0 5V5H2V8H4V0H0Z"
