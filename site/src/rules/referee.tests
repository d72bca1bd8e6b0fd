// A referee who watches a dozen, tick by tick, and works out what should happen to each ring. It
// takes where the rings are from the game, but has its own figures and its own memory of the
// splashes, so that a slip in the rules can't be in both.
import random
import ./aim { Aim }
import ./bed { Place }
import ./body { Body }
import ./course { Course }
import ./fixtures { straight_river }
import ./game { Game }
import ./ring { Ring }
import ./river { Lane, Ramp, River }
import ./vector { Circle, Vector }

const tick = 1.0 / 120.0

data Splash { index: Int, place: Place, time: F64 }

data Regret { after_tosses: Int, after_ticks: Int }

// What has come up, so that a test can tell that it wasn't all plain sailing.
type Sight = hot_pool | cool_first_face | cool_second_face | pile_up | ramp | whirlpool | drain

type Referee {
  river: River,
  time: F64 = 0.0,
  splashes: List<Splash> = [],
  furthest: List<F64> = List.filled(12, 0.0),
  ticks_whirled: List<Int> = List.filled(12, 0),
  // Each ring's index, with that of a whirlpool that has flipped it.
  spent: Set<(Int, Int)> = Set(),
  sights: Set<Sight> = Set(),
  last_tossed: Int? = none,
  has_take_back: Bool = true,
}

fn fade(distance: F64, radius: F64) -> F64 {
  if distance >= radius { return 0.0 }
  if distance <= radius / 2.0 { 1.0 } else { (radius - distance) / (radius / 2.0) }
}

fn Referee.cooling(self, index: Int, point: Vector) -> F64 {
  var degrees = 0.0
  for splash in @splashes {
    age = @time - splash.time
    if splash.index == index or age >= 8.0 { continue }
    along = min(splash.place.along + 0.6 * @river.speed * age, @river.bed.length())
    center = @river.bed.point_at(along, splash.place.across)
    degrees += 14.0 * (1.0 - age / 8.0) * fade(center.distance(point), 85.0 + 5.0 * age)
  }

  min(degrees, 40.0)
}

fn Referee.check_browning(edit self, index: Int, point: Vector, before: Ring, after: Ring) {
  fades = @river.pools.map(pool => fade(pool.center.distance(point), pool.radius))
  (warming, cooling) = (16.0 * (fades.max() else 0.0), @cooling(index, point))
  seconds_to_golden = match before.doughnut.cut {
    :mini => 4.5
    :classic => 6.0
    :jumbo => 8.0
  }

  // Golden is a million, and the game rounds each tick's gain to a whole number.
  face = before.doughnut.down
  gain = 1.0e6 * tick / seconds_to_golden * ((warming - cooling) / 20.0).exp2()
  expected = min(F64(before.doughnut.browning(face)) + gain, 2.0e6)
  expect F64(after.doughnut.browning(face)).is_near(expected, 0.501)

  if warming > 0.0 { @sights.add(:hot_pool) }
  if cooling > 0.0 {
    @sights.add(if face == :first { :cool_first_face } else { :cool_second_face })
  }
}

// Every ring that it overlaps in the oil pushes it away, and a larger one pushes harder.
fn Referee.check_jostling(edit self, index: Int, was: Body, now: Body, rings: [Ring]) {
  var push = was.push, touching = 0
  for other, ring in rings {
    :frying(neighbor) = ring.stage else continue
    reach = rings[index].doughnut.cut.radius + ring.doughnut.cut.radius
    overlap = reach - was.position.distance(neighbor.position)
    if other == index or overlap <= 0.0 { continue }
    away = (was.position - neighbor.position).unit()
    push += away * (160.0 * tick * overlap * ring.doughnut.cut.radius / reach)
    touching += 1
  }

  station = @river.bed.station_at(now.place.along)
  clearance =
    station.half_width - station.center.distance(now.position) - rings[index].doughnut.cut.radius
  expected = push * (1.0 - 3.0 * tick)
  expect clearance > -0.01

  // A bank may take some of that push, but adds none.
  expect now.push.length() < expected.length() + 0.001
  expect clearance < 0.01 or now.push.distance(expected) < 0.001

  if touching > 1 { @sights.add(:pile_up) }
}

fn Referee.check_fittings(edit self, index: Int, was: Body, after: Ring) {
  whirlpool = @whirlpool_holding(index, was.position)
  ticks_whirled = if whirlpool is none { 0 } else { @ticks_whirled[index] + 1 }
  @ticks_whirled[index] = if after.stage is :frying(_) { ticks_whirled } else { 0 }

  // A whirlpool holds a ring for 180 ticks, which may add up to a hair under its 1.5 seconds.
  match after.stage {
    :frying(now) => {
      expect ticks_whirled <= 180
      expect not @meets_ramp(index, now.place)
      expect not @river.drains.any(drain => drain.center.distance(now.position) < drain.radius)
      expect now.place.along < @river.bed.length()
    }
    :tumbling(now, _) if @meets_ramp(index, now.place) => @sights.add(:ramp)
    :tumbling(_, _) => {
      expect ticks_whirled >= 180
      @spent.add((index, whirlpool else panic("only a whirlpool adds to the count")))
      @sights.add(:whirlpool)
    }
    :lost(_, position) => {
      expect @river.drains.any(drain => drain.center.distance(position) < drain.radius)
      @sights.add(:drain)
    }
    else => { expect was.place.along > @river.bed.length() - 10.0 }
  }
}

fn Referee.whirlpool_holding(self, index: Int, point: Vector) -> Int? {
  for i, eddy in @river.whirlpools {
    if eddy.center.distance(point) < eddy.radius and not @spent.has((index, i)) { return i }
  }

  none
}

fn Referee.meets_ramp(self, index: Int, place: Place) -> Bool {
  @river.ramps.any(ramp => {
    @furthest[index] < ramp.along <= place.along
      and ramp.lane.left <= place.across <= ramp.lane.right
  })
}

fn Referee.watch_tick(edit self, edit game: Game) {
  rings = copy game.rings
  _ = game.advance()
  @time += tick
  for index, before in rings {
    :frying(was) = before.stage else continue
    after = game.rings[index]
    @check_browning(index, was.position, before, after)
    @check_fittings(index, was, after)
    if after.stage is :frying(now) { @check_jostling(index, was, now, rings) }
  }

  for index, after in game.rings {
    (:frying(now) | :tumbling(now, _)) = after.stage else continue
    @furthest[index] = max(@furthest[index], now.place.along)
    if rings[index].stage is :flying(aim, _) {
      expect now.position == aim.landing() and after.splash == aim.landing()
      @splashes.push(Splash { index, place: now.place, time: @time })
    }
  }
}

// A ring that comes back starts its journey over, but its splash goes on cooling the others.
fn Referee.watch_take_back(edit self, edit game: Game) {
  var expected: Int? = none
  if @has_take_back and @last_tossed is some(index) and not game.rings[index].is_done() {
    expected = index
    @has_take_back = false
    @furthest[index] = 0.0
    @ticks_whirled[index] = 0
    for whirlpool in 0..@river.whirlpools.size { _ = @spent.swap_remove((index, whirlpool)) }
  }

  expect game.take_back() == expected
}

// Tosses as fast as it can, mostly at where a ring in the oil is about to be. If there's a
// `regret`, it holds off after that many tosses, and then tries a take-back on every tick.
fn watch_crowded_dozen(river: River, seed: u64, regret: Regret? = none) -> Set<Sight> {
  var game = Game(river), referee = Referee { river }, rng = random.new(seed)
  var tosses = 0, ticks_held = 0
  while not game.is_over() {
    if regret is some(Regret { after_tosses, after_ticks }) and tosses >= after_tosses {
      if ticks_held < after_ticks {
        ticks_held += 1
        referee.watch_tick(edit game)
        continue
      }

      referee.watch_take_back(edit game)
    }

    if game.can_toss() and game.next() is some(next) {
      var along = rng.float() * river.bed.length(), across = 2.2 * rng.float() - 1.1
      if game.rings[rng.below(next + 1)].stage is :frying(body) {
        along = body.place.along + 80.0 + 80.0 * rng.float()
        across = body.place.across
      }

      expect game.toss(Aim.at(river.bed.point_at(along, across)))
      referee.last_tossed = next
      tosses += 1
    }

    referee.watch_tick(edit game)
    expect game.seconds() < 60
  }

  referee.sights
}

test "the referee agrees with every tick of a crowded dozen" (course: Course, seed: u64) {
  set_time_limit(120s)
  _ = watch_crowded_dozen(course.river(), seed)
}

// Three of each fitting are strewn over a short stretch, so that many touch or overlap.
fn cluttered_river(seed: u64) -> River {
  var river = straight_river(), rng = random.new(seed)
  for _ in 0..3 {
    left = 1.4 * rng.float() - 1.0
    river.ramps.push(Ramp { along: 400.0 + 250.0 * rng.float(), lane: Lane(left, left + 0.6) })
    river.whirlpools.push(Circle(600.0 + 250.0 * rng.float(), 290.0 + 100.0 * rng.float(), 40.0))
    river.drains.push(Circle(600.0 + 250.0 * rng.float(), 290.0 + 100.0 * rng.float(), 8.0))
  }

  river
}

test "the referee agrees however a river's fittings are laid out" (layout: u64, seed: u64) {
  set_time_limit(120s)
  _ = watch_crowded_dozen(cluttered_river(layout), seed)
}

test "the referee agrees whenever a toss is taken back" (layout: u64, seed: u64) {
  set_time_limit(120s)
  var rng = random.new(seed)
  regret = Regret { after_tosses: rng.below(13), after_ticks: rng.below(600) }
  _ = watch_crowded_dozen(cluttered_river(layout), seed, regret: regret)
}

test "crowded dozens show the referee everything that it looks for" {
  var sights = Set<Sight>()
  for course in Course.all {
    for seed in 0..5 {
      for sight in watch_crowded_dozen(course.river(), u64(seed)) { sights.add(sight) }
    }
  }

  expect Sight.all.filter(sight => not sights.has(sight)) == []
}
