// Whole rushes, on the real rivers.
import random
import ./aim { Aim }
import ./course { Course }
import ./fixtures { takers, toss_steadily }
import ./game { Game }
import ./grade { stars_for }
import ./order { RushNumber, shade_of }
import ./rush { Fate }

fn steady_dozen(rush_number: RushNumber?) -> Game {
  var game = Game(Course.butter_bend.river(), rush_number: rush_number)
  toss_steadily(edit game)
  game
}

fn fates_in(game: Game) -> List<Fate?> { game.rush?.fates else panic("this isn't a rush") }

test "twelve steady tosses earn two stars in rush 45" {
  game = steady_dozen(45)
  expect takers(game) == "1 1 2 4 4 2 3 3 (full) 5 6 (full)"
  expect game.score() == 952 and stars_for(game.score()) == 2
  expect game.tally().boxed == 12 and game.seconds() == 46
  expect game.record() is none
}

test "the same tosses earn one star in rush 1, and 882 as a plain dozen" {
  game = steady_dozen(1)
  expect takers(game) == "3 3 4 5 5 4 (gone) (gone) (full) 6 (gone) (full)"
  expect game.score() == 652 and stars_for(game.score()) == 1
  expect steady_dozen(none).score() == 882
}

// This has the rush's figures over again, on purpose, so that a slip in the rules can't change it
// too. `held` counts each order's doughnuts.
fn model_fate(number: RushNumber, held: [Int], faces: [Int], ticks: Int) -> Fate {
  var suited = List<(Int, Int)>()
  for order in 0..6 {
    shade = [75, 100, 125][Int(shade_of(number, order))]
    steps = max((faces[0] - shade).abs(), (faces[1] - shade).abs())
    points = 100 - 2 * max(steps - 5, 0)
    if points >= 70 { suited.push((order, points)) }
  }

  for (order, points) in suited.sorted_by(bid => (-bid.1, bid.0)) {
    is_late = F64(ticks) / 120.0 > [25.0, 30.0, 35.0, 40.0, 45.0, 50.0][order]
    if held[order] < 2 and not is_late { return :served(order, points) }
  }

  full_count = suited.count(bid => held[bid.0] == 2)
  if suited.is_empty() { return :spare(:suits_no_shade) }
  if full_count == suited.size { return :spare(:full) }
  if full_count == 0 { :spare(:gone) } else { :spare(:full_or_gone) }
}

test "any rush is served as a plain model says, and fries just as a plain dozen does" (
  course: Course,
  number: RushNumber,
  seed: u64,
  takes_back: Bool,
) {
  set_time_limit(120s)
  river = course.river()
  var game = Game(river, rush_number: number), plain = Game(river), rng = random.new(seed)
  var expected: List<Fate?> = List.filled(12, none), held = List.filled(6, 0), score = 0
  while not game.is_over() {
    // There's a toss every three seconds or so, upstream, where both faces can brown.
    if rng.below(360) == 0 {
      along = 0.4 * rng.float() * river.bed.length()
      aim = Aim.at(river.bed.point_at(along, 2.2 * rng.float() - 1.1))
      expect game.toss(aim) == plain.toss(aim)
    }

    if takes_back and rng.below(1200) == 0 { expect game.take_back() == plain.take_back() }
    expect game.advance() == plain.advance()
    for index, ring in game.rings {
      if ring.stage is not :boxed or expected[index] is not none { continue }
      faces = [Int(ring.doughnut.percent(:first)), ring.doughnut.percent(:second)]
      expected[index] = model_fate(number, held, faces, game.ticks)
      if expected[index] is some(:served(order, points)) {
        held[order] += 1
        score += points
      }
    }

    expect fates_in(game) == expected and game.score() == score
  }

  expect game.rings == plain.rings and game.ticks == plain.ticks
}
