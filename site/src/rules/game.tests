import ./fixtures { pass_time, ramp_river }

const into_oil = Aim(0.0, 10.0)
const onto_counter = Aim(60.0, 10.0)

test "the tally follows each ring" {
  var game = Game(ramp_river())
  for aim in [into_oil, onto_counter, onto_counter, into_oil] {
    expect game.toss(aim)
    pass_time(edit game, 2)
  }

  expect game.tally() == Tally { waiting: 8, floating: 1, boxed: 1, lost: 2 }
}

test "a second toss has to wait until the first has landed" {
  var game = Game(ramp_river())
  expect game.toss(into_oil)
  expect not game.toss(into_oil)
  expect game.tally() == Tally { waiting: 11, floating: 1, boxed: 0, lost: 0 }
  pass_time(edit game, 1)
  expect game.toss(into_oil)
}

test "there's no thirteenth toss, and the clock runs only while the game does" {
  var game = Game(ramp_river())
  pass_time(edit game, 5)
  for _ in 0..12 {
    expect not game.is_over()
    expect game.toss(onto_counter)
    pass_time(edit game, 1)
  }

  pass_time(edit game, 5)
  expect not game.toss(into_oil)
  expect game.is_over() and game.seconds() == 11 and game.score() == 0
}

test "a doughnut scores only once it's in the box" {
  var game = Game(River { ..ramp_river(), speed: 64.0 })
  expect game.toss(Aim(0.0, 1.0))
  pass_time(edit game, 12)
  expect game.score() == 0
  pass_time(edit game, 2)
  expect game.score() == 100
}

// The first faces of two rings that are tossed to one spot, some seconds apart.
fn first_faces(seconds_apart: Int) -> (Int, Int) {
  var game = Game(ramp_river())
  expect game.toss(into_oil)
  pass_time(edit game, seconds_apart)
  expect game.toss(into_oil)
  pass_time(edit game, 10)
  (game.rings[0].doughnut.percent(:first), game.rings[1].doughnut.percent(:first))
}

test "a ring that follows close behind another comes out paler" {
  expect first_faces(9) == (49, 49)

  // The oil is 12 degrees cooler at first, and 7 by the ramp. That leaves 0.72 of 49.7, and
  // percents are rounded down.
  expect first_faces(1) == (49, 35)
}

test "dough that lands ahead of a flipped ring makes its second face paler" {
  var game = Game(ramp_river())
  expect game.toss(into_oil)
  pass_time(edit game, 4)
  expect game.toss(Aim(0.0, 59.0))
  pass_time(edit game, 5)

  // Alone, it comes out at 49 and 58. The cool patch lands 64 ahead of it, and passing through that
  // leaves 0.75 of 58.3.
  expect Face.all.map(face => Int(game.rings[0].doughnut.percent(face))) == [49, 43]
}

test "a ring that lands on another knocks it aside" {
  var game = Game(ramp_river())
  expect game.toss(into_oil)
  pass_time(edit game, 1)
  expect game.toss(Aim(2.0, 20.5))
  pass_time(edit game, 2)
  :frying(first) = game.rings[0].stage else panic("the first ring isn't frying")
  :frying(second) = game.rings[1].stage else panic("the second ring isn't frying")
  expect first.position.y < 330.0 and second.position.y > 360.0
  expect first.position.distance(second.position) >= 40.0
}

test "two rings on the very same spot are pushed opposite ways" {
  var game = Game(ramp_river())
  expect game.toss(into_oil)
  pass_time(edit game, 1)
  game.rings[1] = game.rings[0]
  expect (game.crowding(0).shove.y, game.crowding(1).shove.y) == (-20.0, 20.0)
}

test "the tray has six classics, three minis and three jumbos, and names each before it's tossed" {
  var game = Game(ramp_river()), named = List<Cut>()
  while game.next_cut() is some(cut) {
    named.push(cut)
    expect game.toss(onto_counter)
    pass_time(edit game, 1)
  }

  expect named == game.rings.map(ring => ring.doughnut.cut)
  expect [Cut.classic, :mini, :jumbo].map(cut => named.count(other => other == cut)) == [6, 3, 3]
}

test "on a slow river, a ring can't be knocked back past the source" {
  var game = Game(River { ..ramp_river(), speed: 20.0 })
  expect game.toss(Aim(0.0, 0.5))
  while not game.toss(Aim(0.0, 2.0)) { _ = game.advance() }
  for _ in 0..2 * ticks_per_second {
    _ = game.advance()
    expect game.rings[0].stage is :frying(body) and body.position.x > 199.99
  }
}
