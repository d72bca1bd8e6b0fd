import ./fixtures { straight_river }

const splash = Vector(400.0, 340.0)

test "a chill cools the oil near it, for every ring but its own" {
  chills = [Chill(0, straight_river(), splash)]
  expect cooling(chills, 1, splash) == 14.0
  expect cooling(chills, 1, Vector(485.0, 340.0)) == 0.0
  expect cooling(chills, 0, splash) == 0.0
}

test "a chill fades as it drifts downstream" {
  var chill = Chill(0, straight_river(), splash)
  chill.advance(straight_river(), 4.0)
  expect cooling([chill], 1, Vector(640.0, 340.0)) == 7.0
  expect cooling([chill], 1, splash) == 0.0
}

test "chills add up, but not without limit" {
  chill = Chill(0, straight_river(), splash)
  expect cooling(List.filled(2, chill), 1, splash) == 28.0
  expect cooling(List.filled(11, chill), 1, splash) == 40.0
}
