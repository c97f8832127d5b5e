test "a release stops at the turbines' limit, and then at what's left" {
  var reservoir = Reservoir(200)
  reservoir.set_release(18, 500)
  reservoir.set_release(19, 100)
  reservoir.set_release(20, 10)
  expect reservoir.releases[18..21] == [120, 80, 0] and reservoir.left() == 0
}

test "lowering one hour frees its water for another" {
  var reservoir = Reservoir(100)
  reservoir.set_release(7, 100)
  reservoir.set_release(7, -5)
  reservoir.set_release(19, 60)
  expect reservoir.releases[7] == 0 and reservoir.releases[19] == 60 and reservoir.left() == 40
}

test "a smaller store keeps the shape of the curve" {
  var reservoir = Reservoir(300)
  reservoir.set_release(7, 50)
  reservoir.set_release(19, 100)
  smaller = reservoir.resized(60)
  expect smaller.releases[7] == 20 and smaller.releases[19] == 40
}

test "a smaller store shrinks every hour of the day alike, and rounds down" {
  var reservoir = Reservoir(1000)
  for hour in 0..hour_count { reservoir.set_release(hour, 3 * hour + 3) }
  expect reservoir.resized(300).releases == List.filled_by(hour_count, hour => hour + 1)
  expect reservoir.resized(299).releases == List.filled_by(hour_count, hour => hour)
}

test "a store that just holds the releases leaves them alone" {
  var reservoir = Reservoir(300)
  reservoir.set_release(23, 70)
  expect reservoir.resized(70).releases[23] == 70 and reservoir.resized(69).releases[23] == 69
}

test "the store stops at exactly the water that has gone, and only later hours shrink" {
  var reservoir = Reservoir(300)
  for (hour, mw) in [(7, 83), (8, 50), (23, 100)] { reservoir.set_release(hour, mw) }
  for (wanted, stored, releases) in [
    (233, 233, [83, 50, 100]),
    (232, 232, [83, 49, 99]),
    (90, 90, [83, 2, 4]),
    (0, 83, [83, 0, 0]),
  ] {
    smaller = reservoir.resized(wanted, from: 8)
    expect smaller.stored == stored
      and [7, 8, 23].map(hour => Int(smaller.releases[hour])) == releases
  }
}
