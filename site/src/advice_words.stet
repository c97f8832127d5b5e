// What the advice says: one line on more water, and one on the water that's released.
import ./rules/clock { Hour, first_period_of, hour_count }
import ./rules/plan { Plan }
import ./rules/timetable { Timetable }
import ./rules/worth { Worth }
import ./words

// `detail` may be empty.
pub data Line { headline: Text, detail: Text }

pub fn on_more_water(plan: Plan, timetable: Timetable, next_lots: [Worth]) -> Line {
  if worth.best(next_lots) is some(best) {
    return Line {
      headline: "{words.hour(best.hour)} is the best hour for more water.",
      detail: "Adding {best.mwh} MWh {words.effect(best.spared)}.",
    }
  }

  reason = why_no_best_hour(plan, timetable, next_lots)
  Line { headline: reason.headline, detail: detail_for(reason, plan) }
}

table Reason   | headline: Str {
  all_worsen   | "Every hour that would spare anyone worsens the shortfall."
  day_covered  | "Nobody loses power,"
  rest_covered | "Nobody loses power in the open hours,"
  no_store     | "The reservoir is empty."
  all_spent    | "No water is left."
  too_little   | "No single lot of water would spare anyone."
}

// Where several reasons hold, the first is given.
fn why_no_best_hour(plan: Plan, timetable: Timetable, next_lots: [Worth]) -> Reason {
  if next_lots.any(lot => lot.spared > 0) { return :all_worsen }
  if is_covered_from(0, timetable) { return :day_covered }
  if is_covered_from(plan.first_open_hour(), timetable) { return :rest_covered }
  if plan.reservoir.stored == 0 { return :no_store }
  if plan.reservoir.left() == 0 { :all_spent } else { :too_little }
}

fn is_covered_from(hour: Hour, timetable: Timetable) -> Bool {
  timetable.periods[first_period_of(hour)..].all(
    period => not period.is_off.has(true) and not period.is_short()
  )
}

// A hint is left out if the lock rules it out.
fn detail_for(reason: Reason, plan: Plan) -> Text {
  has_several_hours = plan.first_open_hour() < hour_count - 1
  has_open_water = plan.reservoir.released() > locked_mwh(plan)
  match reason {
    :day_covered | :rest_covered => "so no more water is needed."
    :no_store => "Raise the stored water to fill it."
    :all_spent if has_several_hours and has_open_water => "Lower one hour to raise another."
    :all_worsen | :too_little if has_several_hours => "Try drawing several hours."
    :all_spent | :all_worsen | :too_little => ""
  }
}

fn locked_mwh(plan: Plan) -> Int { plan.reservoir.released_before(plan.first_open_hour()) }

pub fn on_released(plan: Plan, released: [Worth]) -> Text {
  // Locked water isn't judged, and may well have done more.
  judged = "the water that's released{if locked_mwh(plan) > 0 { " in open hours" } else { "" }}"
  if worth.best(released) is some(best) {
    return "Of {judged}, {words.hour(best.hour)} does the most. It {words.effect(best.spared)}."
  }

  match plan.reservoir.released() {
    0 if plan.reservoir.stored == 0 => "None is released."
    0 => "None is released yet. Draw on the water chart, or press a bar."
    mwh if mwh == locked_mwh(plan) => "All the water that's released is in locked hours."
    else => "No one hour of {judged} spares anyone."
  }
}
