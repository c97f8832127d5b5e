// What each hour's water is worth in the plan that's showing.
import ./desk
import ./entry
import ./moment
import ./rules/worth { Worth }

pub live released = worth.of_released(desk.plan)
pub live next_lots = worth.of_next_lot(desk.plan)
pub live best_next = worth.best(@next_lots)

pub live can_release = entry.can_press(
  @best_next is not none and not desk.is_searching,
  next => worth.best(worth.of_next_lot(next)) is not none,
)

pub fn release(lot: Worth) {
  desk.set_level(:release, lot.hour, desk.plan.reservoir.releases[lot.hour] + lot.mwh)
  moment.go_to_hour(lot.hour)
}

pub fn release_best() {
  if @best_next is some(best) { release(best) }
}
