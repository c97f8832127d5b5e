const street = [
  Contender { status: :ready, minutes_off: 60, draw_kw: 100 },
  Contender { status: :protected, minutes_off: 0, draw_kw: 200 },
  Contender { status: :ready, minutes_off: 30, draw_kw: 300 },
  Contender { status: :resting, minutes_off: 0, draw_kw: 400 },
  Contender { status: :mid_turn, minutes_off: 90, draw_kw: 500 },
  Contender { status: :ready, minutes_off: 30, draw_kw: 600 },
]

test "a turn that has begun comes first, then the fewest minutes, and ties keep their order" {
  expect queue(street) == [4, 2, 5, 0]
}

test "nobody is switched off while the load just fits" {
  expect cut(street, 2100).is_off == List.filled(6, false)
}

test "a gap of one kilowatt takes a whole block" {
  expect cut(street, 2099).is_off == [false, false, false, false, true, false]
  expect cut(street, 2099).draws_kw.sum() == 1600
}

test "protected and resting blocks keep their power even when there's no supply" {
  expect cut(street, 0).draws_kw == [0, 200, 0, 400, 0, 0]
}

test "an empty list has nothing to cut" { expect cut([], 0) == Cut { is_off: [], draws_kw: [] } }
