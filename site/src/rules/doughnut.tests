fn percents(doughnut: Doughnut) -> (Int, Int) {
  (doughnut.percent(:first), doughnut.percent(:second))
}

test "each face browns only while it's down" {
  var doughnut = Doughnut(:classic)
  doughnut.fry(3.0, 180.0)
  expect percents(doughnut) == (50, 0)
  doughnut.flip()
  doughnut.fry(6.0, 180.0)
  expect percents(doughnut) == (50, 100)
  doughnut.flip()
  doughnut.fry(1.5, 180.0)
  expect percents(doughnut) == (75, 100)
}

fn fried(cut: Cut, seconds: F64, heat: F64) -> Int {
  var doughnut = Doughnut(cut)
  doughnut.fry(seconds, heat)
  doughnut.percent(:first)
}

test "twenty degrees doubles or halves the browning" {
  expect fried(:classic, 3.0, 200.0) == 100
  expect fried(:classic, 3.0, 160.0) == 25
}

test "a mini browns sooner than a jumbo" {
  expect fried(:mini, 4.5, 180.0) == 100
  expect fried(:jumbo, 4.0, 180.0) == 50
}

test "browning stops at charcoal, and time that runs backward undoes nothing" {
  expect fried(:mini, 1000.0, 250.0) == 200
  expect fried(:mini, -5.0, 180.0) == 0
}
