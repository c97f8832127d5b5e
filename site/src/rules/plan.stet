// Everything that the scheduler chooses. The timetable is worked out from this alone.
import json { Json }
import ./clock { Hour, hour_count, period_count }
import ./curve { keeps_locked_levels }
import ./reservoir { Direction, Reservoir, Stored }
import ./standing { Standing, Terms }
import ./town { block_count }

pub const max_mw = 800

pub type Megawatts = Int where 0 <= it <= max_mw

// The terms and the protection that an hour is scheduled under.
pub data Policy { terms: Terms, is_protected: [Bool; block_count] }
pub Policy is Json

// `kept` has the policy of each locked hour, from midnight on. `told` has a row for each block,
// with the periods in which the town was told that it would be off.
pub data Lock { kept: List<Policy>, told: [[Bool; period_count]; block_count] }
  where kept.size < hour_count

pub Lock is Json

// `is_protected` and `opening` are in the order of `Block.all`. `opening` is how the blocks stand
// at midnight, so it has the minutes from earlier days. `terms` and `is_protected` are those of the
// open hours.
pub data Plan {
  demand: [Megawatts; hour_count],
  supply: [Megawatts; hour_count],
  reservoir: Reservoir,
  terms: Terms,
  day: Size = 1,
  is_protected: [Bool; block_count] = [false; block_count],
  opening: [Standing; block_count] = [Standing {}; block_count],
  lock: Lock? = none,
}

pub Plan is Json

// The hours before this one are locked.
pub fn Plan.first_open_hour(self) -> Hour {
  if @lock is some(lock) { lock.kept.size } else { 0 }
}

pub fn Plan.is_locked(self, hour: Hour) -> Bool { hour < @first_open_hour() }

// A lock at midnight has none.
pub fn Plan.has_locked_hours(self) -> Bool { @first_open_hour() > 0 }

pub fn Plan.open_policy(self) -> Policy { Policy { terms: @terms, is_protected: @is_protected } }

pub fn Plan.policy_at(self, hour: Hour) -> Policy {
  if @lock is some(lock) and hour < lock.kept.size { lock.kept[hour] } else { @open_policy() }
}

// This is half of what a Size holds. Only a plan that's edited by hand can have counts so high.
const max_saved_count = 1 << 55

// A saved plan is refused if its counts could overflow, or the page would panic each time it
// opened.
pub fn from_text(text: Str) -> Plan? {
  plan = try json.try_decode<Plan>(text)
  has_room = plan.day <= max_saved_count
    and plan.opening.all(standing => standing.minutes_off <= max_saved_count)
  if has_room { plan } else { none }
}

// A locked hour's release stays as it is.
pub fn Plan.with_release(take self, hour: Hour, wanted: Int) -> Plan {
  spec releases = result.reservoir.releases
  claim if (old self).is_locked(hour) { result == old self }
  claim if not (old self).is_locked(hour) and 0 <= wanted <= (old @reservoir).releases[hour] {
    releases[hour] == wanted
  }

  claim every other: Hour {
    other == hour or releases[other] == (old @reservoir).releases[other]
  }

  claim result == Plan { ..old self, reservoir: result.reservoir }
  claim keeps_locked_levels(result, old self)

  if not @is_locked(hour) { @reservoir.set_release(hour, wanted) }
  self
}

pub fn Plan.resize_store(edit self, wanted: Stored) {
  claim keeps_locked_levels(self, old self)
  claim self
    == Plan { ..old self, reservoir: (old @reservoir).resized(wanted, from: @first_open_hour()) }

  @reservoir = @reservoir.resized(wanted, from: @first_open_hour())
}

pub fn Plan.can_move_water(self, direction: Direction) -> Bool {
  spec from = @first_open_hour()
  spec has_water = any hour in from..hour_count { @reservoir.releases[hour] > 0 }
  spec stays_open = every hour in from..hour_count {
    if @reservoir.releases[hour] > 0 { from <= hour + direction.hours < hour_count }
  }

  claim result == (has_water and stays_open)

  @reservoir.can_move(direction, from: @first_open_hour())
}

// The water in locked hours has gone, so it stays where it is, and no more joins it.
pub fn Plan.with_water_moved(take self, direction: Direction) -> Plan {
  spec before = old @reservoir
  claim result
    == Plan { ..old self, reservoir: before.moved(direction, from: (old self).first_open_hour()) }
  claim keeps_locked_levels(result, old self)
  claim result.reservoir.released() == before.released()
    and result.reservoir.left() == before.left()

  @reservoir = @reservoir.moved(direction, from: @first_open_hour())
  self
}

// Any move can be taken back by the opposite one. That gives the same plan, and so the same
// timetable.
pub proof fn moves_back(plan: Plan, direction: Direction) {
  require plan.can_move_water(direction)

  spec moved = plan.with_water_moved(direction)
  claim moved != plan and moved.can_move_water(direction.opposite())
  claim moved.with_water_moved(direction.opposite()) == plan
}
