import ./fixtures { pass_time, ramp_river }

const into_oil = Aim(0.0, 10.0)
const onto_counter = Aim(60.0, 10.0)

test "the tally follows each ring" {
  var game = Game(ramp_river())
  for aim in [into_oil, onto_counter, onto_counter, into_oil] {
    expect game.toss(aim)
    pass_time(edit game, 2)
  }

  expect game.tally() == Tally { waiting: 8, floating: 1, boxed: 1, lost: 2 }
}

test "a second toss has to wait until the first has landed" {
  var game = Game(ramp_river())
  expect game.toss(into_oil)
  expect not game.toss(into_oil)
  expect game.tally() == Tally { waiting: 11, floating: 1, boxed: 0, lost: 0 }
  pass_time(edit game, 1)
  expect game.toss(into_oil)
}

test "there's no thirteenth toss, and the clock runs only while the game does" {
  var game = Game(ramp_river())
  pass_time(edit game, 5)
  for _ in 0..12 {
    expect not game.is_over()
    expect game.toss(onto_counter)
    pass_time(edit game, 1)
  }

  pass_time(edit game, 5)
  expect not game.toss(into_oil)
  expect game.is_over() and game.seconds() == 11 and game.score() == 0
}

test "a doughnut scores only once it's in the box" {
  var game = Game(River { ..ramp_river(), speed: 64.0 })
  expect game.toss(Aim(0.0, 1.0))
  pass_time(edit game, 12)
  expect game.score() == 0
  pass_time(edit game, 2)
  expect game.score() == 100
}
