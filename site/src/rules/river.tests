import ./fixtures { straight_river }

fn speed_at(river: River, along: F64, across: F64) -> F64 {
  river.current_at(Place { along, across }).x.round_to(3)
}

test "a channel doubles the current, in its own lane and stretch" {
  channel = Channel { from: 100.0, to: 300.0, lane: Lane(-1.0, 0.0) }
  river = River { ..straight_river(), channels: [channel] }
  expect speed_at(river, 200.0, -0.5) == 200.0
  expect speed_at(river, 200.0, 0.5) == 100.0
  expect speed_at(river, each(90.0, 310.0), -0.5) == 100.0
}

test "a pool is hot and slow, and fades toward its edge" {
  river = River { ..straight_river(), pools: [Circle(600.0, 340.0, 80.0)] }
  expect [600.0, 660.0, 680.0].map(x => river.heat_at(Vector(x, 340.0))) == [196.0, 188.0, 180.0]
  expect speed_at(river, 400.0, 0.0) == 65.0
}

test "where two pools overlap, the stronger one counts" {
  pools = [Circle(600.0, 340.0, 80.0), Circle(660.0, 340.0, 80.0)]
  expect River { ..straight_river(), pools }.heat_at(Vector(each(600.0, 660.0), 340.0)) == 196.0
}

test "a river of half the width runs twice as fast" {
  bed = Bed([Circle(0.0, 0.0, 35.0), Circle(500.0, 0.0, 35.0)])
  expect speed_at(River { bed, speed: 100.0 }, 200.0, 0.0) == 200.0
}
