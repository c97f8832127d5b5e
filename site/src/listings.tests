import ./rules/samples { barely_short_plan, flat_plan, only_hillcrest_can_go_off }

// Switching Hillcrest off is enough at 01:00, but not at 23:00.
fn two_turn_plan() -> Plan {
  var plan = only_hillcrest_can_go_off(flat_plan(500))
  plan.supply[1] = 480
  plan.supply[23] = 465
  plan
}

test "a listing has all of a block's turns" {
  listings = all(two_turn_plan(), Timetable(two_turn_plan()))
  expect listings[0] == Listing {
    block: "Hillcrest",
    people: 27_000,
    times: "01:00–02:00, 23:00–24:00",
    minutes: 120,
  }

  expect listings[1]
    == Listing { block: "Northgate", people: 41_000, times: "Protected", minutes: 0 }
  expect all(flat_plan(500), Timetable(flat_plan(500)))[0].times == "No outage"
}

test "the spreadsheet has the turns and the shortfalls" {
  expect spreadsheet(Timetable(two_turn_plan())).lines() == [
    "From,To,Event,Block,People,Short by",
    "01:00,02:00,Outage,Hillcrest,27000,",
    "23:00,24:00,Outage,Hillcrest,27000,",
    "23:00,23:30,Shortfall,,,5.0 MW",
    "23:30,24:00,Shortfall,,,5.0 MW",
  ]
}

test "the spreadsheet has a shortfall of one kilowatt, and doesn't round it to nothing" {
  expect spreadsheet(Timetable(barely_short_plan())).lines()[1..]
    == ["00:00,00:30,Shortfall,,,0.001 MW"]
}
