test "a release stops at the turbines' limit, and then at what's left" {
  var reservoir = Reservoir(200)
  reservoir.set_release(18, 500)
  reservoir.set_release(19, 100)
  reservoir.set_release(20, 10)
  expect reservoir.releases[18..21] == [120, 80, 0] and reservoir.left() == 0
}

test "lowering one hour frees its water for another" {
  var reservoir = Reservoir(100)
  reservoir.set_release(7, 100)
  reservoir.set_release(7, -5)
  reservoir.set_release(19, 60)
  expect reservoir.releases[7] == 0 and reservoir.releases[19] == 60 and reservoir.left() == 40
}

test "a smaller store keeps the shape of the curve" {
  var reservoir = Reservoir(300)
  reservoir.set_release(7, 50)
  reservoir.set_release(19, 100)
  smaller = reservoir.resized(60, from: 0)
  expect smaller.releases[7] == 20 and smaller.releases[19] == 40
}

test "a smaller store shrinks every hour of the day alike, and rounds down" {
  var reservoir = Reservoir(1000)
  for hour in 0..hour_count { reservoir.set_release(hour, 3 * hour + 3) }
  expect reservoir.resized(300, from: 0).releases == List.filled_by(hour_count, hour => hour + 1)
  expect reservoir.resized(299, from: 0).releases == List.filled_by(hour_count, hour => hour)
}

test "a store that just holds the releases leaves them alone" {
  var reservoir = Reservoir(300)
  reservoir.set_release(23, 70)
  expect reservoir.resized(70, from: 0).releases[23] == 70
    and reservoir.resized(69, from: 0).releases[23] == 69
}

test "the store stops at exactly the water that has gone, and only later hours shrink" {
  var reservoir = Reservoir(300)
  for (hour, mw) in [(7, 83), (8, 50), (23, 100)] { reservoir.set_release(hour, mw) }
  for (wanted, stored, releases) in [
    (233, 233, [83, 50, 100]),
    (232, 232, [83, 49, 99]),
    (90, 90, [83, 2, 4]),
    (0, 83, [83, 0, 0]),
  ] {
    smaller = reservoir.resized(wanted, from: 8)
    expect smaller.stored == stored
      and [7, 8, 23].map(hour => Int(smaller.releases[hour])) == releases
  }
}

test "a release can move to either end of the day, and no further" {
  (direction, next_to_edge, edge) = each((Direction.earlier, 1, 0), (Direction.later, 22, 23))
  var reservoir = Reservoir(1)
  expect not reservoir.can_move(direction, from: 0)
  reservoir.set_release(next_to_edge, 1)
  moved = reservoir.moved(direction, from: 0)
  expect moved.releases[edge] == 1 and moved.released() == 1
  expect not moved.can_move(direction, from: 0) and moved.moved(direction, from: 0) == moved
}

test "a move leaves the water that has gone, and adds none to it" {
  var reservoir = Reservoir(300)
  for (hour, mw) in [(0, 5), (7, 20), (8, 40), (9, 30)] { reservoir.set_release(hour, mw) }
  expect not reservoir.can_move(:earlier, from: 8)
  later = reservoir.moved(:later, from: 8)
  expect later.releases[..12] == [5, 0, 0, 0, 0, 0, 0, 20, 0, 40, 30, 0]
  expect later.moved(:earlier, from: 8) == reservoir
  expect not reservoir.can_move(each(Direction.all), from: 10)
}

// Generated releases are sparse, or the ends of the day would seldom be empty.
test "a move matches a plain one that carries each release to its new hour" (
  stored: Stored,
  wanted: List<(Hour, Release)>,
  from: Hour,
  direction: Direction,
) {
  var reservoir = Reservoir(stored)
  for (hour, mw) in wanted { reservoir.set_release(hour, mw) }

  var expected = List.filled(hour_count, 0), has_water = false, fits = true
  for hour, mw in reservoir.releases {
    if mw == 0 { continue }
    if hour < from {
      expected[hour] = mw
      continue
    }

    has_water = true
    to = if direction == :later { hour + 1 } else { hour - 1 }
    if from <= to <= 23 { expected[to] = mw } else { fits = false }
  }

  moved = reservoir.moved(direction, from)
  expect reservoir.can_move(direction, from) == (has_water and fits)
  if has_water and fits {
    expect moved.releases[..].map(mw => Int(mw)) == expected and moved.left() == reservoir.left()
    expect moved.moved(direction.opposite(), from) == reservoir
  } else {
    expect moved == reservoir
  }
}
