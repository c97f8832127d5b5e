// Reads the whole timetable back from the page, in every form that it's shown in, and compares it
// with the plain scheduler's.
import test_tabs { BrowserTab, css }
import ../rules/clock { PeriodNumber }
import ../rules/plain { Slot }
import ../rules/plan { Plan }
import ../rules/samples { LockedSketch, Sketch, barely_short_plan, flat_plan }
import ../rules/scenarios { Scenario }
import ../rules/town { Block }
import ./gestures { open_plan }

with test_tabs

fn time(number: Int) -> Text {
  "{(number / 2).zero_pad(2)}:{if number % 2 == 0 { "00" } else { "30" }}"
}

// Amounts are exact, with at least one decimal.
fn megawatts(kw: Int) -> Text {
  var figure = "{kw / 1000}.{(kw % 1000).zero_pad(3)}"
  for _ in 0..2 {
    if figure.ends_with("0") { figure.truncate(figure.size - 1) }
  }

  "{figure} MW"
}

// Each unbroken stretch of the slots that are marked, as in "07:00–09:00".
fn spans<T>(slots: [T], is_marked: fn(T) -> Bool) -> List<Text> {
  var found = List<Text>(), from = 0
  for number, slot in slots {
    if not is_marked(slot) {
      from = number + 1
    } else if number == 47 or not is_marked(slots[number + 1]) {
      found.push("{time(from)}–{time(number + 1)}")
    }
  }

  found
}

fn expect_shortfalls(tab: BrowserTab, slots: [Slot]) {
  short = spans(slots, slot => slot.short_kw > 0)
  expect tab.count(css(".shortfall")) == short.size
  for span in short {
    expect tab.is_visible(css(".shortfall[aria-label='Short {span}']"))
  }

  expect tab.texts(css("#shortfalls b"))
    == if short.is_empty() { [] } else { ["Still short {short.join(", ")},"] }
  expect tab.count(css(".totals .alarm")) == min(short.size, 1)
  if not short.is_empty() {
    at_risk = plain.person_hours(slots).1
    expect tab.texts(css("#at-risk")) == ["{at_risk.with_commas()} person-hours at risk"]
  }

  count = slots.count(slot => slot.short_kw > 0)
  expect tab.count(css(".falls-short")) == count and tab.count(css("rect.short")) == count
  for number, slot in slots {
    if slot.short_kw == 0 { continue }
    height =
      tab.attribute(css(".falls-short[transform='translate({number} 0)'] rect.short"), "height")
    expect (height else "").to_float() == F64(slot.short_kw) / 1000.0
  }
}

fn expect_turns(tab: BrowserTab, plan: Plan, slots: [Slot]) {
  for block in Block.all {
    expect tab.texts(css("#row-{block.name} .turn")) == spans(slots, slot => slot.off.has(block))
    minutes = plan.opening[Int(block)].minutes_off + 30 * slots.count(slot => slot.off.has(block))
    expect tab.texts(css("#row-{block.name} .minutes")) == ["{minutes} minutes off"]
  }

  expect tab.count(css("rect.off")) == slots.sum(slot => slot.off.size)
  expect tab.texts(css("#dark")) == [plain.person_hours(slots).0.with_commas()]
}

fn expect_spreadsheet(tab: BrowserTab, slots: [Slot]) {
  var rows = List<Text>()
  for block in Block.all {
    for span in spans(slots, slot => slot.off.has(block)) {
      rows.push("{span.replace("–", ",")},Outage,{block.label},{block.people},")
    }
  }

  for number, slot in slots {
    if slot.short_kw == 0 { continue }
    rows.push("{time(number)},{time(number + 1)},Shortfall,,,{megawatts(slot.short_kw)}")
  }

  tab.click("Download CSV")
  file = tab.downloads()[0].text()
  expect file.lines()[1..].sorted().join("\n") == rows.sorted().join("\n")
}

fn expect_list(tab: BrowserTab, plan: Plan, slots: [Slot]) {
  tab.click("List")
  expect tab.texts(css("tbody tr > *")) == Block.all.flat_map(block => {
    turns = spans(slots, slot => slot.off.has(block))
    why_none = if plan.is_protected[Int(block)] { "Protected" } else { "No outage" }
    ending = if plan.is_protected[Int(block)] { ", then protected" } else { "" }
    times: Text = if turns.is_empty() { why_none } else { turns.join(", ") + ending }
    minutes = 30 * slots.count(slot => slot.off.has(block))
    [block.label, block.people.with_commas(), times, "{minutes}"]
  })
}

fn expect_changes(tab: BrowserTab, told: [Slot], slots: [Slot]) {
  var cells = List<Text>()
  for block in Block.all {
    pairs =
      List.filled_by(48, number => (told[number].off.has(block), slots[number].off.has(block)))
    if pairs.all(pair => pair.0 == pair.1) { continue }
    cells.append([block.label, block.people.with_commas()])
    for wanted in [(false, true), (true, false)] {
      cells.push(spans(pairs, pair => pair == wanted).join(", "))
    }
  }

  tab.click("Changes")
  expect tab.texts(css("tbody tr > *")) == cells
}

fn expect_whole_day(plan: Plan) {
  (tab, slots) = (open_plan(plan), plain.first_day(plan))
  expect_shortfalls(tab, slots)
  expect_turns(tab, plan, slots)
  expect_spreadsheet(tab, slots)
  expect_list(tab, plan, slots)
}

// The town, and the sum beside it.
fn expect_moment(tab: BrowserTab, number: Int, slot: Slot) {
  tab.type("Time of day", "{number}")
  is_short = slot.short_kw > 0
  expect tab.texts(css(".is-dark b")) == slot.off.map(block => copy block.label)
  expect tab.has_text(css("#people-off"), "still short") == is_short
  expect (tab.count(css(".flickers")) == 1) == is_short
  if is_short {
    expect tab.texts(css("#result *")) == ["= Still short", megawatts(slot.short_kw)]
  } else {
    expect tab.texts(css("#result dt")) == ["= To spare"]
  }

  [demand, supply, water] = ["Demand", "Supply", "Water"].map(
    curve => kilowatts(tab.value("{curve} in this hour"))
  ) else panic("there are three curves")
  [surge, shed, answer] = tab.texts(css("#surge dd, #shed dd, #result dd")).map(kilowatts)
    else panic("the sum has lost a line")
  expect demand + surge - shed == slot.load_kw
  expect demand + surge - supply - water - shed == if is_short { answer } else { -answer }
}

// Reads a figure such as "68.16 MW".
fn kilowatts(figure: Text) -> Int {
  mw = figure.cut(' ').0.to_float() else panic("the figure isn't a number")
  (mw * 1000.0).round().to_int() else panic("the figure is too large")
}

test "the page shows every turn and every shortfall of each scenario" {
  expect_whole_day(each(Scenario.all).plan())
}

test "the page shows every turn and every shortfall of a generated plan" (sketch: Sketch) {
  expect_whole_day(sketch.plan())
}

test "the page shows the whole of a day that has been replanned" (
  locked: LockedSketch,
  number: PeriodNumber,
) {
  plan = locked.plan()
  expect_whole_day(plan)
  (tab, slots) = (open_plan(plan), plain.first_day(plan))
  expect_moment(tab, number, slots[number])
  expect_changes(tab, plain.first_day(locked.before_last_lock()), slots)
}

test "a day with no supply is marked from its first period to its last" {
  var plan = flat_plan(0)
  plan.is_protected[Int(Block.hospital)] = true
  expect_whole_day(plan)
  expect open_plan(plan).texts(css("#short, #shortfalls b")) == ["24 h", "Still short 00:00–24:00,"]
}

test "a shortfall of one kilowatt has every mark" {
  plan = barely_short_plan()
  expect_whole_day(plan)
  tab = open_plan(plan)
  expect_moment(tab, 0, plain.first_day(plan)[0])
  expect tab.texts(css("#short, #at-risk, #result dd"))
    == ["30 min", "240 person-hours at risk", "0.001 MW"]
}

test "the town and its sum follow a cold snap through the day" {
  plan = Scenario.cold_snap.plan()
  tab = open_plan(plan)
  for number, slot in plain.first_day(plan) { expect_moment(tab, number, slot) }
}

test "the sum adds up as it's shown, in a generated plan" (sketch: Sketch, number: PeriodNumber) {
  plan = sketch.plan()
  expect_moment(open_plan(plan), number, plain.first_day(plan)[number])
}

// Hillcrest's 27,000 people go off for the one hour that has a gap.
test "any hour of the day can be named as the best, before and after its water is released" {
  hour = each(0..24)
  var plan = flat_plan(500, stored: 100)
  plan.supply[hour] = 480
  tab = open_plan(plan)
  expect tab.texts(css("#best-next b")) == ["{time(2 * hour)} is the best hour for more water."]
  expect tab.attribute(css(".best"), "id") == "worth-{hour}"
  tab.click("Release it")
  expect tab.texts(css("#best-released")) == [
    "Of the water that's released, {time(2 * hour)} does the most. It spares 27,000 person-hours.",
  ]
}
