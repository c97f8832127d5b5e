import json
import ./curve { Curve }
import ./plain { Scheduler, Slot }
import ./plan { from_text }
import ./reservoir { Direction, Stored }
import ./samples { LockedSketch, Replan, flat_plan, only_hillcrest_can_go_off, slots_of }
import ./search { Search }
import ./standing { Terms }
import ./stroke { Point, Stroke }
import ./tomorrow
import ./town { Block }
import ./turns { Run }

// Hillcrest is needed all day, so the terms alone decide its turns.
fn all_day_gap(terms: Terms) -> Plan { only_hillcrest_can_go_off(Plan { ..flat_plan(480), terms }) }

fn first_turns(plan: Plan) -> List<Run> { turns.of_block(Timetable(plan), :hillcrest)[..2] }

test "a turn that has reached a new, shorter limit ends at the lock, and a longer one lets it go on" {
  var plan = before(all_day_gap(Terms { turn: 180, rest: 60, surge: 0 }), 2)
  plan.terms.turn = 60
  expect first_turns(plan) == [Run { from: 0, to: 4 }, Run { from: 6, to: 8 }]
  plan.terms.turn = 240
  expect first_turns(plan) == [Run { from: 0, to: 8 }, Run { from: 10, to: 18 }]
}

test "a rest that began before the lock counts towards the new one" {
  var plan = before(all_day_gap(Terms { turn: 60, rest: 120, surge: 0 }), 2)
  plan.terms.rest = 30
  expect first_turns(plan) == [Run { from: 0, to: 2 }, Run { from: 4, to: 6 }]
  plan.terms.rest = 180
  expect first_turns(plan) == [Run { from: 0, to: 2 }, Run { from: 8, to: 10 }]
}

test "a block that comes back at the lock surges by the new terms" {
  var plan = before(all_day_gap(Terms { turn: 60, rest: 60, surge: 0 }), 1)
  plan.terms.surge = 50
  expect Timetable(plan).periods[2].draws_kw[Int(Block.hillcrest)] == 45_000
}

test "a lock changes no turn, and can't be moved back" (locked: LockedSketch, hour: Hour) {
  plan = locked.plan()
  expect Timetable(before(plan, hour)) == Timetable(plan)
  expect before(plan, hour).first_open_hour() == max(hour, plan.first_open_hour())
  if hour < plan.first_open_hour() { expect before(plan, hour) == plan }
}

// The plain scheduler lives through the day, and never goes back over an hour.
test "a day that's replanned matches a plain scheduler that's given each change as it comes" (
  locked: LockedSketch,
) {
  var plan = locked.sketch.plan(), scheduler = Scheduler(locked.sketch.plan())
  var slots = List<Slot>()
  for hour in 0..24 {
    for replan in locked.replans().filter(replan => replan.hour == hour) {
      plan = replan.applied_to(plan)
    }

    slots.append(scheduler.add_hour(plan, hour))
  }

  expect slots_of(Timetable(plan)) == slots and plain.first_day(plan) == slots

  // The next day goes on from there, under the latest terms and protection.
  next = tomorrow.after(plan)
  expect next.lock is none
  expect slots_of(Timetable(next))
    == scheduler.add_day(Plan { ..plan, lock: none, reservoir: next.reservoir })
}

test "a lock is saved with its plan" (locked: LockedSketch) {
  expect from_text(json.encode(locked.plan())) == locked.plan()
}

test "a saved lock that leaves no hour open is refused" {
  plan = before(flat_plan(500), 23)
  policy = json.encode(Policy { terms: plan.terms, is_protected: plan.is_protected })
  expect from_text(json.encode(plan).replace(`"kept":[`, "\"kept\":[{policy},")) is none
}

type Edit =
  | set(Curve, hour: Hour, mw: i16)
  | release(hour: Hour, mw: u8)
  | drag(Curve, from: Hour, to: Hour, mw: i16, is_whole: Bool)
  | move(Direction)
  | store(Stored)
  | replan(Replan)
  | search

type Edits = List<Edit> where it.size <= 6

fn edited(take plan: Plan, change: Edit) -> Plan {
  match change {
    :set(curve, hour, mw) => curve.set(edit plan, hour, mw)
    :release(hour, mw) => plan = plan.with_release(hour, mw)
    :drag(curve, from, to, mw, is_whole) => {
      var stroke = Stroke(plan, curve, Point { hour: from, mw: 50 }, is_whole: is_whole)
      stroke.move_to(Point { hour: to, mw })
      plan = stroke.plan
    }
    :move(direction) => plan = plan.with_water_moved(direction)
    :store(mwh) => plan.resize_store(mwh)
    :replan(replan) => plan = replan.applied_to(plan)
    :search => {
      var search = Search(plan)
      for _ in 0..=plan.first_open_hour() { search.step() }
      plan = search.plan
    }
  }

  plan
}

test "no change to a plan reaches a locked hour" (locked: LockedSketch, edits: Edits) {
  var plan = locked.plan()
  for change in edits {
    (next, hours) = (edited(copy plan, change), plan.first_open_hour())
    expect Timetable(next).periods[..2 * hours] == Timetable(plan).periods[..2 * hours]
    for curve in Curve.all {
      expect curve.levels(next)[..hours] == curve.levels(plan)[..hours]
    }

    expect next.reservoir.releases.sum() <= next.reservoir.stored
    plan = next
  }
}
