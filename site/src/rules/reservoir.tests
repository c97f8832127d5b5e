test "a release stops at the turbines' limit, and then at what's left" {
  var reservoir = Reservoir(200)
  reservoir.set_release(18, 500)
  reservoir.set_release(19, 100)
  reservoir.set_release(20, 10)
  expect reservoir.releases[18..21] == [120, 80, 0] and reservoir.left() == 0
}

test "lowering one hour frees its water for another" {
  var reservoir = Reservoir(100)
  reservoir.set_release(7, 100)
  reservoir.set_release(7, -5)
  reservoir.set_release(19, 60)
  expect reservoir.releases[7] == 0 and reservoir.releases[19] == 60 and reservoir.left() == 40
}

test "a smaller store keeps the shape of the curve" {
  var reservoir = Reservoir(300)
  reservoir.set_release(7, 50)
  reservoir.set_release(19, 100)
  smaller = reservoir.resized(60)
  expect smaller.releases[7] == 20 and smaller.releases[19] == 40
}
