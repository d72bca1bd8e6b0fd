const straight = Bed([Circle(100.0, 300.0, 50.0), Circle(901.0, 300.0, 50.0)])
const bent = Bed([Circle(0.0, 0.0, 40.0), Circle(400.0, 0.0, 80.0), Circle(400.0, 400.0, 40.0)])

test "a point is placed by its distance from the source and from the middle" {
  place = straight.locate(Vector(350.0, 325.0))
  expect place.along.is_near(250.0, 0.001) and place.across.is_near(0.5, 0.001)
  expect straight.length() == 800.0
}

fn is_oil(x: F64, y: F64) -> Bool { straight.has(straight.locate(Vector(x, y))) }

test "there's no oil beyond the banks or the ends" {
  expect is_oil(101.0, 251.0) and is_oil(899.0, 349.0)
  expect not is_oil(500.0, 249.0) and not is_oil(500.0, 351.0)
  expect not is_oil(99.0, 300.0) and not is_oil(902.0, 300.0)
}

type Hundredths = Int where 0 <= it <= 100

test "a place on a bend is found again from its point" (down: Hundredths, over: Hundredths) {
  along = bent.length() * F64(down) / 100.0
  across = F64(over) / 50.0 - 1.0
  found = bent.locate(bent.point_at(along, across))
  expect found.along.is_near(along, 0.5) and found.across.is_near(across, 0.01)
}

test "the banks of a bend, which take the most corrections, are found too" {
  expect bent.locate(bent.point_at(316.8, each(-1.0, 1.0))).along.is_near(316.8, 0.01)
}
