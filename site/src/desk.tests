import json
import test_tabs { BrowserTab, css, open_tab, wait }
import ./views/gestures {
  aim, drag, levels, load_scenario, open_scenario, pick, save_plan, save_text, saved_text,
}

with test_tabs

test "a whole sweep is one step to undo and redo" {
  tab = open_tab("/")
  expect tab.is_disabled("Undo") and tab.is_disabled("Redo")
  drag(tab, "#power", [(0, 480), (2, 280)])
  tab.click("Undo")
  expect levels(tab, "supply", [1, 2]) == [480, 480] and tab.is_disabled("Undo")
  tab.press("ctrl+shift+z")
  expect levels(tab, "supply", [1, 2]) == [380, 280]
}

test "Escape or Undo in the middle of a drag drops just that drag" {
  tab = open_tab("/")
  tab.click("Protect Docks")
  aim(tab, "#power", 2, 480)
  tab.pointer_down()
  aim(tab, "#power", 2, 200)
  tab.press(each("escape", "ctrl+z"))
  aim(tab, "#power", 3, 100)
  tab.pointer_up()
  expect levels(tab, "supply", [2, 3]) == [480, 480]
  expect tab.attribute("Protect Docks", "aria-pressed") == "true"
}

test "a change that changes nothing isn't a step" {
  tab = open_tab("/")
  tab.press_in("Water at 03:00", "down")
  expect tab.is_disabled("Undo")
}

test "loading a scenario can be undone" {
  tab = open_tab("/")
  tab.press_in("Demand at 19:00", "up")
  load_scenario(tab, "Heat wave")
  expect levels(tab, "demand", [19]) == [690]
  tab.press("ctrl+z")
  expect levels(tab, "demand", [19]) == [715]
}

test "the plan is still there after a reload" {
  tab = open_tab("/")
  tab.press_in("Water at 03:00", "pageup")
  tab.reload()
  expect levels(tab, "release", [3]) == [50]
}

test "two tabs share the plan, and neither can undo the other's work" {
  first = open_tab("/")
  second = open_tab("/")
  first.press_in("Water at 03:00", "pageup")
  second.press_in("Water at 04:00", "pageup")
  expect first.is_disabled("Undo")
  first.press_in("Water at 05:00", "pageup")
  expect levels(second, "release", [3, 4, 5]) == [50, 50, 20]
}

test "a saved plan that overdraws its reservoir isn't used" {
  tab = open_tab("/")
  text = json.encode(Scenario.breakdown.plan())
  save_text(tab, text.replace(`"stored":360`, `"stored":240`))
  tab.reload()
  expect tab.texts(css("#water-left")) == ["0 of 240 MWh left"]
  save_text(tab, text.replace(`"stored":360`, `"stored":239`))
  tab.reload()
  expect tab.texts(css("#water-left")) == ["120 of 360 MWh left"]
}

test "the search clears the shortfall, says what it did, and is one step to undo" {
  tab = open_tab("/")
  tab.click("Spend it for me")
  expect tab.is_disabled("Spend it for me")
  wait(2s)
  expect tab.texts(css("#dark, #short")) == ["1,319,000", "0 min"]
  expect tab.is_visible("Person-hours in the dark: 1,454,500 → 1,319,000. At risk: 2,576 → 0.")
  tab.click("Undo")
  expect tab.texts(css("#dark")) == ["1,454,500"] and tab.is_disabled("Undo")
}

test "the search says when it finds nothing" {
  tab = open_scenario("Ordinary day")
  tab.click("Spend it for me")
  wait(2s)
  expect tab.is_visible("No better way to spend the water was found.")
}

test "Escape drops a search" {
  tab = open_tab("/")
  tab.click("Spend it for me")
  wait(100ms)
  tab.press("escape")
  wait(2s)
  expect tab.texts(css("#dark")) == ["1,454,500"] and not tab.is_disabled("Spend it for me")
}

test "a change in the middle of a search stops it, and isn't overwritten" {
  tab = open_tab("/")
  tab.click("Spend it for me")
  wait(100ms)
  tab.type("Stored water", "0")
  wait(2s)
  expect tab.texts(css("#water-left")) == ["0 of 0 MWh left"]
}

test "a saved plan whose minutes would overflow isn't used" {
  tab = open_tab("/")
  text = json.encode(Scenario.breakdown.plan())
  save_text(tab, text.replace(`"minutes_off":0`, `"minutes_off":1000000000`))
  tab.reload()
  expect tab.texts(css("#row-hillcrest .minutes")) == ["1000000240 minutes off"]
  save_text(tab, text.replace(`"minutes_off":0`, `"minutes_off":72057594037927935`))
  tab.reload()
  expect tab.texts(css("#row-hillcrest .minutes")) == ["240 minutes off"]
}

// An earlier build saved this, so don't write it again. It was locked before 14:00, given turns of
// an hour and locked before 18:00, and then Market was protected.
const twice_locked: Str = embed "twice_locked.json"

test "a plan that an earlier build saved opens as it was left, and goes on to the next day" {
  tab = open_tab("/")
  save_text(tab, twice_locked)
  tab.reload()
  expect tab.texts(css("#dark, #short, #at-risk, #lock-status"))
    == ["1,231,000", "3 h 30 min", "218,869 person-hours at risk", "Locked before 18:00"]
  tab.click("Changes")
  expect tab.texts(css("#changes")) == ["2 blocks, with 61,000 people, have new times."]
  tab.click("Next day")
  expect tab.is_visible(
    "It's day 2. The minutes off carry over, and so does the 120 MWh that was left."
  )
  expect tab.texts(css("#dark, #short")) == ["1,294,500", "4 h 30 min"]
}

fn saved_plan(tab: BrowserTab) -> Plan {
  text = saved_text(tab) else return Scenario.breakdown.plan()
  json.try_decode<Plan>(text) else panic("what was saved can't be read")
}

test "a search doesn't take back a protection that's given while it runs, in either tab" {
  tabs = [open_tab("/"), open_tab("/")]
  tabs[0].click("Spend it for me")
  wait(100ms)
  tabs[each(0, 1)].click("Protect Docks")
  wait(2s)
  expect saved_plan(tabs[0]).is_protected[Int(Block.docks)]
  for tab in tabs { expect tab.count(css("#row-docks .turn")) == 0 }
}

test "a drag doesn't overwrite what another tab saves before it ends" {
  tab = open_tab("/")
  aim(tab, "#power", 2, 480)
  tab.pointer_down()
  aim(tab, "#power", 2, 200)
  save_plan(tab, Scenario.drought.plan())
  tab.pointer_up()
  expect saved_plan(tab) == Scenario.drought.plan()
}

test "a saved plan that breaks a limit isn't used" {
  tab = open_tab("/")
  text = json.encode(Scenario.drought.plan())
  save_text(tab, text)
  expect tab.texts(css("#water-left")) == ["120 of 120 MWh left"]
  (good, bad) = each(
    (`"releases":[0,0`, `"releases":[120,-120`),
    (`"turn":180`, `"turn":175`),
    (`"streak":240`, `"streak":0`),
    (`"is_protected":[false,`, `"is_protected":[`),
  )
  save_text(tab, text.replace(good, bad))
  expect tab.texts(css("#water-left")) == ["120 of 120 MWh left"]
  tab.reload()
  expect tab.texts(css("#water-left")) == ["120 of 360 MWh left"]
}

// The hours are those from 17:00, so that steps often meet.
type Step =
  | protect(Block)
  | raise(Curve, hour: u8)
  | move(Direction)
  | store(tens: u8)
  | surge(fives: u8)
  | turn(periods: u8)
  | rest(periods: u8)
  | load(Scenario)
  | next_day
  | lock(hour: u8)
  | unlock
  | undo
  | redo
  | reload

type Steps = List<Step> where it.size <= 8

// Takes a step that changes the plan, and returns the plan that should come of it.
fn take_step(tab: BrowserTab, step: Step, take plan: Plan) -> Plan {
  match step {
    :protect(block) => {
      tab.click("Protect {block.label}")
      plan.is_protected[Int(block)] = not plan.is_protected[Int(block)]
    }
    :raise(curve, number) => {
      hour = 17 + Int(number) % 3
      tab.press_in("{curve.label} at {hour}:00", "pageup")
      curve.set(edit plan, hour, curve.level(plan, hour) + 50)
    }
    :move(direction) => {
      button = "Move the water an hour {direction.name}"
      expect tab.is_enabled(button) == plan.can_move_water(direction)
      if plan.can_move_water(direction) { tab.click(button) }
      plan = plan.with_water_moved(direction)
    }
    :store(tens) => {
      // The slider rests at the nearest ten, and choosing where it already is isn't a change.
      mwh = Int(tens) % 101 * 10
      if mwh != (plan.reservoir.stored + 5) / 10 * 10 { plan.resize_store(mwh) }

      tab.type("Stored water", "{mwh}")
    }
    :surge(fives) => {
      plan.terms.surge = Int(fives) % 21 * 5
      tab.type("Restart surge", "{plan.terms.surge}")
    }
    :turn(periods) => {
      plan.terms.turn = 30 + Int(periods) % 8 * 30
      tab.type("Longest turn", "{plan.terms.turn}")
    }
    :rest(periods) => {
      plan.terms.rest = 30 + Int(periods) % 8 * 30
      tab.type("Rest after a turn", "{plan.terms.rest}")
    }
    :load(scenario) => {
      load_scenario(tab, scenario.label)
      plan = scenario.plan()
    }
    :next_day => {
      tab.click("Next day")
      plan = tomorrow.after(plan)
    }
    :lock(number) => {
      hour = 17 + Int(number) % 3
      pick(tab, hour)
      expect tab.is_disabled("Lock before {hour}:00") == plan.is_locked(hour)
      if not plan.is_locked(hour) { tab.click("Lock before {hour}:00") }
      plan = lock.before(plan, hour)
    }
    :unlock => if plan.lock.take() is not none { tab.click("Unlock") }
    :undo | :redo | :reload => panic("that step only moves through the history")
  }

  plan
}

fn expect_steps(steps: [Step]) {
  tab = open_tab("/")
  var plans: List<Plan> = [Scenario.breakdown.plan()], at = 0
  for step in steps {
    match step {
      :undo => if at > 0 {
        tab.click("Undo")
        at -= 1
      }
      :redo => if at < plans.size - 1 {
        tab.click("Redo")
        at += 1
      }
      :reload => {
        tab.reload()
        (plans, at) = ([plans[at]], 0)
      }
      else => {
        next = take_step(tab, step, plans[at])
        if next != plans[at] {
          plans.truncate(at + 1)
          plans.push(next)
          at += 1
        }
      }
    }

    expect saved_plan(tab) == plans[at]
    expect tab.texts(css("#dark")) == [Toll(Timetable(plans[at])).dark.with_commas()]
    expect tab.is_disabled("Undo") == (at == 0)
      and tab.is_disabled("Redo") == (at == plans.size - 1)
  }
}

test "each control changes just its own part of the plan, and Undo retraces them" (steps: Steps) {
  expect_steps(steps)
}

test "a store of 33 MWh that's carried over stays until its slider moves" {
  expect_steps([:store(2), :store(5), :next_day, :store(3), :store(4), :undo, :redo, :reload])
}
