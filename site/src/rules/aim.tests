test "strength sets the distance, and the angle the direction" {
  expect Aim(0.0, 0.0).landing() == Vector(200.0, 340.0)
  expect Aim(0.0, 100.0).landing() == Vector(1200.0, 340.0)
  expect Aim(-30.0, 30.0).landing().distance(Vector(446.41, 140.0)) < 0.01
}

test "pointing at a spot gives the nearest toss that there is" {
  expect Aim.at(Vector(500.0, 640.0)) == Aim { angle: 37.0, strength: 40.0 }
  expect Aim.at(spatula) == Aim { angle: 0.0, strength: 0.0 }
  expect Aim.at(Vector(0.0, -5000.0)) == Aim { angle: -75.0, strength: 100.0 }
  expect Aim.at(Vector(0.0, 5000.0)) == Aim { angle: 75.0, strength: 100.0 }
}
