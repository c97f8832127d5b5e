import ./rules/samples { barely_short_plan, flat_plan }

// Hillcrest is the only block that can go off. That's enough at 01:00, but not at 23:00.
fn lonely_plan() -> Plan {
  var plan = flat_plan(500)
  plan.is_protected.fill(true)
  plan.is_protected[Int(Block.hillcrest)] = false
  plan.supply[1] = 480
  plan.supply[23] = 465
  plan
}

test "a notice has all of a block's turns" {
  notices = all(lonely_plan(), Timetable(lonely_plan()))
  expect notices[0] == Notice {
    block: "Hillcrest",
    people: 27_000,
    times: "01:00–02:00, 23:00–24:00",
    minutes: 120,
  }

  expect notices[1] == Notice { block: "Northgate", people: 41_000, times: "Protected", minutes: 0 }
  expect all(flat_plan(500), Timetable(flat_plan(500)))[0].times == "No outage"
}

test "the spreadsheet has the turns and the shortfalls" {
  expect spreadsheet(Timetable(lonely_plan())).lines() == [
    "From,To,Event,Block,People,Short by",
    "01:00,02:00,Outage,Hillcrest,27000,",
    "23:00,24:00,Outage,Hillcrest,27000,",
    "23:00,23:30,Shortfall,,,5.0 MW",
    "23:30,24:00,Shortfall,,,5.0 MW",
  ]
}

test "the spreadsheet has a shortfall of one kilowatt, and doesn't round it to nothing" {
  expect spreadsheet(Timetable(barely_short_plan())).lines()[1..]
    == ["00:00,00:30,Shortfall,,,0.001 MW"]
}
