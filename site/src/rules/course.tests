import ./aim { Aim, counter_height, counter_width }
import ./doughnut { Cut, Doughnut }
import ./fixtures { pass_time }
import ./game { Game }
import ./grade { stars_for }
import ./ring { Ring }
import ./vector { Vector }

table good_toss(course: Course, cut: Cut) -> Aim {
  :butter_bend   | :classic => Aim(-17.0, 38.0)
  :butter_bend   | :mini    => Aim(-19.5, 74.0)
  :butter_bend   | :jumbo   => Aim(-43.0, 17.0)
  :cruller_creek | :classic => Aim(-18.5, 46.5)
  :cruller_creek | :mini    => Aim(0.5, 34.5)
  :cruller_creek | :jumbo   => Aim(-20.0, 69.5)
  :fritter_falls | :classic => Aim(5.5, 85.0)
  :fritter_falls | :mini    => Aim(4.0, 62.0)
  :fritter_falls | :jumbo   => Aim(14.5, 98.0)
  :glaze_canyon  | :classic => Aim(-27.0, 51.5)
  :glaze_canyon  | :mini    => Aim(-19.5, 41.5)
  :glaze_canyon  | :jumbo   => Aim(0.0, 61.0)
}

test "a patient player can earn three stars on every river" {
  course = each(Course.all)
  var game = Game(course.river())
  while game.next_cut() is some(cut) {
    expect game.toss(good_toss(course, cut))
    pass_time(edit game, 4)
  }

  pass_time(edit game, 20)
  expect game.tally().boxed == 12 and stars_for(game.score()) == 3
}

test "all of every river is on the counter, and its middle is within a toss" {
  for station in each(Course.all).river().bed.stations {
    expect Aim.at(station.center).landing().distance(station.center) < 6.0
    for bank in [station.point_at(-1.0), station.point_at(1.0)] {
      expect 0.0 < bank.x < counter_width and 0.0 < bank.y < counter_height
    }
  }
}

test "each river leads to the next, which shows less of the route" {
  expect Course.all.filter_map(course => course.next()) == Course.all[1..]
  for course in Course.all {
    if course.next() is some(next) { expect next.foresight < course.foresight }
  }
}

// The river's outline, down its left bank and back up its right.
fn banks_of(bed: Bed) -> List<Vector> {
  bed.stations.map(station => station.point_at(-1.0))
    + bed.stations.reversed().map(station => station.point_at(1.0))
}

// This judges `Bed.locate`, so it mustn't use that. A ray from inside an outline crosses it an odd
// number of times.
fn is_inside(banks: [Vector], point: Vector) -> Bool {
  var crossings = 0
  for i, from in banks {
    to = banks[(i + 1) % banks.size]
    if (from.y > point.y) == (to.y > point.y) { continue }
    if point.x < from.toward(to, (point.y - from.y) / (to.y - from.y)).x { crossings += 1 }
  }

  crossings % 2 == 1
}

// The outline's straight sides cut a hair off each bend, so this close either answer will do.
fn is_on_edge(banks: [Vector], point: Vector) -> Bool {
  nudges = [Vector(0.2, 0.0), Vector(-0.2, 0.0), Vector(0.0, 0.2), Vector(0.0, -0.2)]
  nudges.any(nudge => is_inside(banks, point + nudge) != is_inside(banks, point))
}

fn splashes(river: River, aim: Aim) -> Bool {
  var ring = Ring { doughnut: Doughnut(:classic), stage: :flying(aim, aim.flight_seconds()) }
  ring.advance(river) is some((:splashed, _))
}

test "dough that lands on the counter, far outside a bend, is lost" {
  expect not splashes(Course.butter_bend.river(), Aim(-63.5, 98.5))
  expect not splashes(Course.cruller_creek.river(), Aim(-75.0, 2.0))
  expect not splashes(Course.fritter_falls.river(), Aim(-75.0, 14.0))
  expect not splashes(Course.glaze_canyon.river(), Aim(-75.0, 21.0))
}

test "for every toss that there is, dough splashes just if it lands between the banks" {
  set_time_limit(120s)
  river = each(Course.all).river()
  banks = banks_of(river.bed)
  var misjudged = List<Aim>()
  for half_degrees in -150..=150 {
    for half_steps in 0..=200 {
      aim = Aim(F64(half_degrees) / 2.0, F64(half_steps) / 2.0)
      is_right = splashes(river, aim) == is_inside(banks, aim.landing())
      if not is_right and not is_on_edge(banks, aim.landing()) { misjudged.push(aim) }
    }
  }

  expect misjudged == []
}

type Hundredths = Int where 0 <= it <= 100
data Spot { down: Hundredths, over: Hundredths }

fn aim_at(river: River, spot: Spot) -> Aim {
  along = river.bed.length() * F64(spot.down) / 100.0
  Aim.at(river.bed.point_at(along, F64(spot.over) / 50.0 - 1.0))
}

test "however a dozen is crowded in, no ring leaves the oil or gets stuck" (
  course: Course,
  first: Spot,
  others: List<Spot>,
) {
  set_time_limit(120s)
  spots = others + [first]
  var game = Game(course.river())
  while not game.is_over() {
    if game.next() is some(index) { _ = game.toss(aim_at(game.river, spots[index % spots.size])) }
    pass_time(edit game, 1)
    expect game.seconds() < 60
    for ring in game.rings {
      if ring.stage is :frying(body) {
        expect game.river.bed.locate(body.position).across.abs() < 1.0
        expect is_inside(banks_of(game.river.bed), body.position)
      }
    }
  }
}
