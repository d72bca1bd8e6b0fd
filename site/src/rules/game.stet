// A dozen doughnuts on one river.
import ./aim { Aim }
import ./chill { Chill, cooling }
import ./doughnut { Cut, Doughnut, Face }
import ./grade { Grade, Points, points_for }
import ./order { Order, RushNumber, shade_of }
import ./record { Record, RushRecord, Score }
import ./ring {
  Crowding, Event, Ring, Stage, ages_fairly, browns_fairly, flips_fairly, is_at, news, tick,
  ticks_per_second,
}
import ./river { River }
import ./rush { Fate, Rush, earnings, serves_fairly }

must only panic explicitly

pub const dozen = 12

// The order in which the dough comes off the tray.
const cuts: List<Cut> = [
  :classic, :classic, :classic, :mini, :mini, :classic,
  :jumbo, :jumbo, :classic, :mini, :jumbo, :classic,
]

// Other files can't write these fields, so a game changes only by `toss`, `take_back` and
// `advance`.
pub type Game {
  pub readonly river: River,
  pub readonly rings: List<Ring>,
  pub readonly chills: List<Chill> = [],
  // A plain dozen has none.
  pub readonly rush: Rush? = none,
  // The clock runs from the first toss until the last ring is done.
  pub readonly ticks: Int = 0,
  // The index of the ring that the dozen's one take-back was spent on.
  pub readonly taken_back: Int? = none,
}
  claim @rings.size == 12
  // Rings go one at a time, and in order: none leaves the tray until all before it have landed.
  claim every later in 0..@rings.size {
    every earlier in 0..later {
      if @rings[earlier].stage is :waiting | :flying(_, _) { @rings[later].stage is :waiting }
    }
  }
  // Dough that hasn't met the oil is raw, and has its first face down.
  claim every ring in @rings {
    if ring.splash is none {
      ring.doughnut.down == :first and every face: Face { ring.doughnut.browning(face) == 0 }
    }
  }
  // A ring has met the oil just if it got as far as the river, or was taken back from there.
  claim every i in 0..dozen {
    is_ashore = @rings[i].stage is :waiting | :flying(_, _) | :lost(:missed, _)
    (@rings[i].splash is none) == is_ashore or (is_ashore and @taken_back == i)
  }
  // In a rush, the boxed rings and no others are with an order or spare. One that's with an order
  // has that order's points for it, which are enough not to be refused.
  claim if @rush is some(rush) {
    every i in 0..dozen { (rush.fates[i] is not none) == (@rings[i].stage is :boxed) }
  }
  claim if @rush is some(rush) {
    every i in 0..dozen {
      if rush.fates[i] is some(:served(order, points)) {
        points == rush.offer(order, @rings[i].doughnut) and points >= 70
      }
    }
  }

pub data Tally { waiting: Int, floating: Int, boxed: Int, lost: Int }

pub fn Game.new(river: River, rush_number: RushNumber? = none) -> Game {
  claim every ring in result.rings { ring.stage is :waiting }
  claim result.ticks == 0 and result.chills.is_empty() and identical(result.river, river)
  claim result.rush?.number == rush_number and result.taken_back is none

  rush = rush_number.map(number => Rush(number))
  Game { river, rush, rings: cuts.map(cut => Ring { doughnut: Doughnut(cut) }) }
}

// A ring that's in the air counts as floating.
pub fn Game.tally(self) -> Tally {
  claim result.waiting + result.floating + result.boxed + result.lost == 12
  claim result.waiting == @rings.count(ring => ring.stage is :waiting)
  claim result.boxed == @rings.count(ring => ring.stage is :boxed)
  claim result.lost == @rings.count(ring => ring.stage is :lost(_, _))

  var tally = Tally { waiting: 0, floating: 0, boxed: 0, lost: 0 }
  for counted, ring in @rings {
    invariant tally.waiting + tally.floating + tally.boxed + tally.lost == counted

    match ring.stage {
      :waiting => tally.waiting += 1
      :flying(_, _) | :frying(_) | :tumbling(_, _) => tally.floating += 1
      :boxed => tally.boxed += 1
      :lost(_, _) => tally.lost += 1
    }
  }

  tally
}

// The index of the ring that goes next.
pub fn Game.next(self) -> Int? { @rings.find_where(ring => ring.stage is :waiting) }

pub fn Game.next_doughnut(self) -> Doughnut? { @rings[try @next()].doughnut }

pub fn Game.next_cut(self) -> Cut? { @next_doughnut()?.cut }

pub fn Game.can_toss(self) -> Bool {
  @next() is not none and not @rings.any(ring => ring.stage is :flying(_, _))
}

pub fn Game.is_over(self) -> Bool {
  claim result == (every ring in @rings { ring.stage is :boxed | :lost(_, _) })

  @rings.all(ring => ring.is_done())
}

// Taking back the first toss fills the tray again, but doesn't undo the start.
pub fn Game.has_begun(self) -> Bool {
  @taken_back is not none or @rings.any(ring => ring.stage is not :waiting)
}

pub fn Game.is_under_way(self) -> Bool { @has_begun() and not @is_over() }

pub fn Game.seconds(self) -> Int { @ticks / ticks_per_second }

// Returns false if the tray is empty, or the last ring is still in the air.
pub fn Game.toss(edit self, aim: Aim) -> Bool {
  claim never panics
  spec has_dough = any ring in old @rings { ring.stage is :waiting }
  spec is_air_clear = every ring in old @rings { ring.stage is not :flying(_, _) }
  claim result == (has_dough and is_air_clear)
  claim if not result { identical(self, old self) }
  claim identical(@river, old @river) and identical(@chills, old @chills) and @ticks == old @ticks
  claim identical(@rush, old @rush) and @taken_back == old @taken_back

  // One waiting ring takes off, and nothing else about any ring changes.
  claim every i in 0..dozen {
    before = old @rings[i]
    if result and old @next() == i {
      before.stage is :waiting and identical(@rings[i], Ring { ..before, stage: :flying(aim, 0.0) })
    } else {
      identical(@rings[i], before)
    }
  }

  index = @next() else return false
  if not @can_toss() { return false }
  @rings[index].stage = :flying(aim, 0.0)
  true
}

// The index of the ring that a take-back would fetch now.
pub fn Game.fetchable(self) -> Int? {
  // Rings go in order, so the one that was tossed last is the last that isn't waiting.
  claim every i in 0..dozen {
    is_latest = every later in i + 1..dozen { @rings[later].stage is :waiting }
    is_afloat = @rings[i].stage is :flying(_, _) | :frying(_) | :tumbling(_, _)
    (result == i) == (@taken_back is none and is_latest and is_afloat)
  }

  if @taken_back is not none { return none }
  index = try @rings.find_last_where(ring => ring.stage is not :waiting)
  if @rings[index].is_done() { none } else { index }
}

// Returns the index of the ring that came back, if one did.
pub fn Game.take_back(edit self) -> Int? {
  claim never panics
  claim result == old @fetchable()
  claim if result is none { identical(self, old self) } else { @taken_back == result }
  claim identical(@river, old @river) and identical(@chills, old @chills) and @ticks == old @ticks
  claim identical(@rush, old @rush)

  // That ring goes next, with every ramp and whirlpool ahead of it again. No other ring changes.
  claim if result is not none { @next() == result and @can_toss() and @is_under_way() }
  claim every i in 0..dozen {
    before = old @rings[i]
    if result == i {
      identical(@rings[i], Ring { doughnut: before.doughnut, splash: before.splash })
    } else {
      identical(@rings[i], before)
    }
  }

  // It gives no second chance, no points and no way to unbrown or turn over a doughnut.
  claim if old @taken_back is not none { identical(self, old self) }
  claim @score() == old @score()
  claim every i in 0..dozen { identical(@rings[i].doughnut, old @rings[i].doughnut) }
  claim every i in 0..dozen {
    if old @rings[i].stage is :boxed | :lost(_, _) { identical(@rings[i], old @rings[i]) }
  }

  index = try @fetchable()
  @rings[index] = Ring { doughnut: @rings[index].doughnut, splash: @rings[index].splash }
  @taken_back = index
  index
}

// Lets one tick pass.
pub fn Game.advance(edit self) -> List<Event> {
  claim every i in 0..dozen { ages_fairly(old @rings[i], @rings[i]) }
  claim every i in 0..dozen { flips_fairly(@river, old @rings[i], @rings[i]) }
  spec drifted = after_tick(old @chills, old @river)
  claim every i in 0..dozen {
    if old @rings[i].stage is :frying(body) {
      browns_fairly(@river, cooling(drifted, i, body.position), old @rings[i], @rings[i])
    }
  }

  claim identical(@river, old @river) and @taken_back == old @taken_back
  spec has_begun = old @taken_back is not none
    or any ring in old @rings { ring.stage is not :waiting }
  claim @ticks == old @ticks + (if has_begun and not old @is_over() { 1 } else { 0 })

  claim match (old @rush, @rush) {
    (some(before), some(after)) => serves_fairly(before, after, @rings, @ticks)
    (none, none) => true
    else => false
  }

  // No customer is left waiting while a doughnut that they'd have taken is made spare.
  claim every i in 0..dozen {
    if @rush is some(rush) and old @fate(i) is none and rush.fates[i] is some(:spare(_)) {
      every order: Order {
        not rush.is_open(order, @ticks) or rush.offer(order, @rings[i].doughnut) < 70
      }
    }
  }

  // Points that have been won are never taken away.
  claim @score() >= old @score()

  // The page learns from these events that the box is finished, so none may be missed or made up.
  claim every i in 0..dozen {
    if news(old @rings[i].stage, @rings[i].stage) is some(happening) {
      any event in result { event.index == i and event.happening == happening }
    }
  }

  claim every event in result {
    0 <= event.index < dozen
      and news((old @rings)[event.index].stage, @rings[event.index].stage) == event.happening
      and is_at(@rings[event.index].stage, event.position)
  }

  if @is_under_way() { @ticks += 1 }
  @chills = after_tick(@chills, @river)

  // Every bump is worked out before anything moves, so that both rings feel it alike.
  crowdings = List.filled_by(dozen, index => @crowding(index))
  var events = List<Event>()
  for index in 0..dozen {
    invariant every i in 0..index {
      browns_fairly(@river, crowdings[i].cooling, old @rings[i], @rings[i])
    }

    if @rings[index].advance(@river, crowdings[index]) is some((happening, position)) {
      events.push(Event { index, happening, position })
      if happening == :splashed { @chills.push(Chill(index, @river, position)) }
    }
  }

  if edit @rush is some(rush) { rush.serve(@rings, @ticks) }
  events
}

fn after_tick(take chills: List<Chill>, river: River) -> List<Chill> {
  claim never panics

  for edit chill in chills { chill.advance(river, tick) }
  chills.retain(chill => chill.strength() > 0.0)
  chills
}

fn Game.crowding(self, index: Int) -> Crowding {
  require 0 <= index < dozen

  claim never panics
  claim if @rings[index].stage is :frying(body) {
    identical(result.cooling, cooling(@chills, index, body.position))
  }

  :frying(body) = @rings[index].stage else return Crowding {}
  var crowding = Crowding { cooling: cooling(@chills, index, body.position) }
  for other, ring in @rings {
    if other != index and ring.stage is :frying(neighbor) {
      crowding.shove += body.shove_from(neighbor, index < other)
    }
  }

  crowding
}

fn plain_points(ring: Ring) -> Points {
  if ring.stage is :boxed { Grade(ring.doughnut).points } else { 0 }
}

// This is none in a plain dozen, and for a ring that isn't in the box.
pub fn Game.fate(self, index: Int) -> Fate? {
  require 0 <= index < dozen

  (try @rush).fates[index]
}

// What a ring has added to the score.
pub fn Game.points(self, index: Int) -> Points {
  require 0 <= index < dozen

  if @rush is none { plain_points(@rings[index]) } else { earnings(@fate(index)) }
}

// The face that a ring's points were given for. A spare has none.
pub fn Game.graded_face(self, index: Int) -> Face? {
  require 0 <= index < dozen

  ring = @rings[index]
  if ring.stage is not :boxed { return none }
  rush = @rush else return Grade(ring.doughnut).face
  some(:served(order, _)) = rush.fates[index] else return none
  shade_of(rush.number, order).worse_face(ring.doughnut)
}

// Whether a boxed ring is one to celebrate.
pub fn Game.is_success(self, index: Int) -> Bool {
  require 0 <= index < dozen

  if @fate(index) is some(fate) { return fate is :served(_, _) }
  Grade(@rings[index].doughnut).verdict == :golden
}

pub fn Game.score(self) -> Score {
  claim never panics
  spec graded =
    @rings.sum(ring => if ring.stage is :boxed { worse_points(ring.doughnut) } else { 0 })
  claim result == (if @rush is some(rush) { rush.score() } else { graded })

  if @rush is some(rush) { return rush.score() }
  @rings.sum(ring => Int(plain_points(ring)))
}

spec fn worse_points(doughnut: Doughnut) -> Int {
  min(points_for(doughnut.percent(:first)), points_for(doughnut.percent(:second)))
}

// Only a finished plain dozen can set a plain record.
pub fn Game.record(self) -> Record? {
  claim (result is not none) == (@is_over() and @rush is none)
  claim if result is some(box) {
    box.score == @score() and box.seconds == @ticks / ticks_per_second
  }

  if @rush is not none or not @is_over() { return none }
  Record { score: @score(), seconds: @seconds() }
}

// Only a finished rush can set a rush record.
pub fn Game.rush_record(self) -> RushRecord? {
  claim (result is not none) == (@is_over() and @rush is not none)
  claim if result is some(RushRecord { number, box }) {
    @rush?.number == number and box.score == @score() and box.seconds == @ticks / ticks_per_second
  }

  rush = try @rush
  if not @is_over() { return none }
  RushRecord { number: rush.number, box: Record { score: @score(), seconds: @seconds() } }
}
