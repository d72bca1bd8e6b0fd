// Taking back a toss, on Butter Bend unless another river is named.
import ./aim { Aim }
import ./course { Course }
import ./doughnut { Face }
import ./fixtures { bad_toss, good_toss, pass_time, quick_toss, takers, toss_steadily }
import ./game { Game, Tally }
import ./record { Record, RushRecord }
import ./river { River }

fn butter_bend() -> River { Course.butter_bend.river() }

fn pass_ticks(edit game: Game, ticks: Int) {
  for _ in 0..ticks { _ = game.advance() }
}

// Makes the bad toss, and tries to take it back half a second later.
fn slip(edit game: Game) -> Int? {
  expect game.toss(bad_toss)
  pass_ticks(edit game, 60)
  game.take_back()
}

fn faces(game: Game, index: Int) -> List<Int> {
  Face.all.map(face => Int(game.rings[index].doughnut.percent(face)))
}

test "a new dozen has nothing to take back, and trying spends nothing" {
  var game = Game(butter_bend())
  expect game.take_back() is none
  pass_time(edit game, 1)
  expect game == Game(butter_bend())
}

test "a ring from the air fries as if it were new, and there's no second take-back" {
  var game = Game(butter_bend())
  expect slip(edit game) == 0
  expect game.tally() == Tally { waiting: 12, floating: 0, boxed: 0, lost: 0 }
  expect game.toss(good_toss)
  pass_time(edit game, 14)
  expect faces(game, 0) == [105, 100] and game.score() == 100
  expect slip(edit game) is none
  pass_time(edit game, 1)
  expect game.tally() == Tally { waiting: 10, floating: 0, boxed: 1, lost: 1 }
}

test "the ring before the one that's taken back goes on as it would have" {
  var game = Game(butter_bend())
  expect game.toss(good_toss)
  pass_time(edit game, 3)
  expect slip(edit game) == 1
  expect game.tally() == Tally { waiting: 11, floating: 1, boxed: 0, lost: 0 }
  while game.tally().boxed == 0 { _ = game.advance() }
  expect (F64(game.ticks) / 120.0).to_fixed(1) == "13.4" and faces(game, 0) == [105, 100]
}

test "the clock runs on, even if the first toss is taken back before the first tick" {
  var game = Game(butter_bend())
  expect game.toss(bad_toss) and game.take_back() == 0
  pass_time(edit game, 10)
  expect game.is_under_way() and game.seconds() == 10
}

test "a rush with a take-back is served by the clock that ran on, and makes a record" {
  var game = Game(butter_bend(), rush_number: 45)
  expect slip(edit game) == 0
  pass_ticks(edit game, 300)
  toss_steadily(edit game)
  expect takers(game) == "1 1 2 4 4 (full_or_gone) 3 6 (full_or_gone) 5 6 (full_or_gone)"
  expect game.rush_record() == RushRecord { number: 45, box: Record { score: 852, seconds: 49 } }
}

test "once the last toss is boxed or lost it's too late, and no earlier ring comes instead" {
  var game = Game(butter_bend())
  expect game.toss(good_toss)
  pass_time(edit game, 1)
  (aim, boxed, lost) = each((bad_toss, 0, 1), (quick_toss, 1, 0))
  expect game.toss(aim)
  pass_time(edit game, 4)
  expect game.take_back() is none
  expect game.tally() == Tally { waiting: 10, floating: 1, boxed, lost }
  expect slip(edit game) == 2
}

test "a ring from the river keeps its browning, and the ramp flips it again" {
  var game = Game(butter_bend())
  expect game.toss(good_toss)

  // It's been in plain oil for 2.3 of a classic's 6 seconds.
  pass_time(edit game, 3)
  expect game.take_back() == 0
  pass_time(edit game, 5)
  expect faces(game, 0) == [38, 0] and game.tally().waiting == 12
  expect game.toss(good_toss)
  pass_time(edit game, 14)
  expect faces(game, 0) == [144, 100]
}

test "a ring that's taken back as it tumbles lands on its second face" {
  var game = Game(butter_bend())
  expect game.toss(good_toss)
  while game.rings[0].stage is not :tumbling(_, _) { _ = game.advance() }
  expect game.take_back() == 0

  // This lands beyond the ramp, where a new ring would brown its first face to 126.
  expect game.toss(Aim(12.0, 70.0))
  pass_time(edit game, 10)
  expect faces(game, 0) == [105, 126]
}
