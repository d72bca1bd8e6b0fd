import ./aim { Aim, counter_height, counter_width }
import ./doughnut { Cut }
import ./fixtures { pass_time }
import ./game { Game }
import ./grade { stars_for }

table good_toss(course: Course, cut: Cut) -> Aim {
  :butter_bend   | :classic => Aim(-17.0, 38.0)
  :butter_bend   | :mini    => Aim(-19.5, 74.0)
  :butter_bend   | :jumbo   => Aim(-43.0, 17.0)
  :cruller_creek | :classic => Aim(-18.5, 46.5)
  :cruller_creek | :mini    => Aim(0.5, 34.5)
  :cruller_creek | :jumbo   => Aim(-20.0, 69.5)
  :fritter_falls | :classic => Aim(5.5, 85.0)
  :fritter_falls | :mini    => Aim(4.0, 62.0)
  :fritter_falls | :jumbo   => Aim(14.5, 98.0)
  :glaze_canyon  | :classic => Aim(-27.0, 51.5)
  :glaze_canyon  | :mini    => Aim(-19.5, 41.5)
  :glaze_canyon  | :jumbo   => Aim(0.0, 61.0)
}

test "a patient player can earn three stars on every river" {
  course = each(Course.all)
  var game = Game(course.river())
  while game.next_cut() is some(cut) {
    expect game.toss(good_toss(course, cut))
    pass_time(edit game, 4)
  }

  pass_time(edit game, 20)
  expect game.tally().boxed == 12 and stars_for(game.score()) == 3
}

test "all of every river is on the counter, and its middle is within a toss" {
  for station in each(Course.all).river().bed.stations {
    expect Aim.at(station.center).landing().distance(station.center) < 6.0
    for bank in [station.point_at(-1.0), station.point_at(1.0)] {
      expect 0.0 < bank.x < counter_width and 0.0 < bank.y < counter_height
    }
  }
}

type Hundredths = Int where 0 <= it <= 100
data Spot { down: Hundredths, over: Hundredths }

fn aim_at(river: River, spot: Spot) -> Aim {
  along = river.bed.length() * F64(spot.down) / 100.0
  Aim.at(river.bed.point_at(along, F64(spot.over) / 50.0 - 1.0))
}

test "however a dozen is crowded in, no ring leaves the oil or gets stuck" (
  course: Course,
  first: Spot,
  others: List<Spot>,
) {
  set_time_limit(120s)
  spots = others + [first]
  var game = Game(course.river())
  while not game.is_over() {
    if game.next() is some(index) { _ = game.toss(aim_at(game.river, spots[index % spots.size])) }
    pass_time(edit game, 1)
    expect game.seconds() < 60
    for ring in game.rings {
      if ring.stage is :frying(body) {
        expect game.river.bed.locate(body.position).across.abs() < 1.0
      }
    }
  }
}
